import ./samples { ashby, barrow, duel_after, seen }

test "the constable's reports, and the notebook that keeps them" {
  var duel = duel_after([12, 14])
  duel.record_answer(seen("12:00", :train(12)))
  duel.record_answer(seen("11:00", :station(ashby)))
  lie = duel.check(2)
  truth = duel.check(3)
  expect constables_report(duel.inquiry, lie)
    == "The constable finds no witness for statement 2. But a porter saw the suspect at 12:30 at Barrow."
  expect constables_report(duel.inquiry, truth)
    == "The constable confirms statement 3: a porter saw the suspect at 11:00 at Ashby."
  expect notebook(duel.inquiry).ends_with("""
    Statements
      1. "I wasn't at Barrow on any of those hours."
      2. "At 12:00 I was on train 12, between Barrow and Calder." (no witness)
      3. "At 11:00 I was at Ashby." (confirmed)
    Verified facts
      09:00 at Ashby
      11:00 at Ashby
      12:30 at Barrow
      17:00 at Calder
    """)
}

expect listed(["a"], "or") == "a"
expect listed(["a", "b", "c"], "or") == "a, b or c"
