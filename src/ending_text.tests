import ./duel { Duel }
import ./samples { ashby, barrow, calder, duel_after, journey_by, seen, small_case }

test "a broken alibi ends with the evidence and both itineraries" {
  var duel = duel_after([12, 14])
  duel.record_answer(seen("12:00", :train(12)))
  _ = duel.check(2)
  expect page(duel.accuse([2])) == """
    THE ALIBI IS BROKEN. The detective wins.

    No sequence of trains fits what the suspect said:
      2. "At 12:00 I was on train 12, between Barrow and Calder."
    together with what was verified:
      09:00 at Ashby
      12:30 at Barrow
      17:00 at Calder

    THE SUMMING-UP
    After being on train 12 at 12:00, the suspect had to reach Barrow by 12:30.
    No trains could get there that day.

    THE SUSPECT'S STORY
      train 12  11:40 Ashby    -> 12:10 Calder

    WHAT REALLY HAPPENED
      train 12  11:40 Ashby    -> 11:55 Barrow
      train 14  12:55 Barrow   -> 13:10 Calder
    The clock at Barrow was striking 12:00.
    Statement 2 was a lie: at 12:00 the suspect was at Barrow.
    """
}

test "a failed accusation is answered with a journey, and the right one is named" {
  var duel = duel_after([12, 14])
  duel.record_answer(seen("11:30", :station(calder)))
  duel.record_answer(seen("12:30", :station(ashby)))
  expect page(duel.accuse([2])).starts_with("""
    THE ALIBI STANDS. The suspect wins.

    The defence shows that this fits statement 2 and every verified fact:
      train 10  10:40 Ashby    -> 11:10 Calder
    Citing statements 2 and 3 would have broken the alibi.

    THE SUSPECT'S STORY
      train 14  12:40 Ashby    -> 13:10 Calder
    No journey fits all that was said. This one leaves out statement 2.
    """)
  expect page(duel.accuse([3, 1])).contains("The suspect's story fits statements 1 and 3")
}

test "a suspect who is let go still has both itineraries shown" {
  text = page(duel_after([12, 14]).release())
  expect text.contains("No accusation is made") and not text.contains("would have broken")
  expect text.contains("THE SUSPECT'S STORY") and text.contains("WHAT REALLY HAPPENED")
}

test "the ending says when it was a change of trains that broke the alibi" {
  var duel = Duel.new(small_case(change_at_barrow: 11), journey_by([12, 14]))
  duel.record_answer(seen("11:30", :station(ashby)))
  duel.record_answer(seen("12:00", :station(barrow)))
  duel.record_answer(seen("12:30", :station(ashby)))
  expect page(duel.accuse([2, 3, 4])).contains("the 11 minutes that it takes to change at Barrow")
}
