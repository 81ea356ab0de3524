// `undo` at a question, which has the suspect think back and finish the real journey again.
import server/scenarios
import ./helpers {
  as_detective, as_suspect, case_777_journey, case_777_to_sixth_question, has_paragraph, with_game,
}

with scenarios

// Cuts out each going back, along with the question that it interrupted.
fn without_going_back(output: Str) -> Text {
  var kept = List<Text>(), is_thinking = false
  for paragraph in output.split_text("\n\n") {
    if paragraph == "The Inspector waits while you think back." {
      _ = kept.pop()
      is_thinking = true
    }

    if paragraph.starts_with("\"Where were you") { is_thinking = false }
    if not is_thinking { kept.push(paragraph) }
  }

  kept.join("\n\n")
}

test "undo at a question takes back the day's last train" {
  with_game(() => {
    expect as_suspect(406, "21 d; 36 e; 18 f; undo").trim().ends_with("""
      (Really, you were at Edgecot.)

      The Inspector waits while you think back.

      It's 14:12, and you're at Edgecot.
        train 16 leaves at 14:24 for Frome 14:45
        train 18 leaves at 16:05 for Frome 16:26
      Which train, and where to?

      The case is left open. To start it again, run with --case 406.
      """)
  })
}

test "undo says so when there's no train to take back, and changes nothing" {
  with_game(() => {
    (case, typed) =
      each((3, ""), (3, "20 e; notes; undo"), (2, "auto; undo; done; 14 c; undo; undo"))
    refusal = "There's no train to take back.\n\n"
    played = as_suspect(case, "{typed}; undo; auto")
    expect played.count(refusal) == 1 and played.contains("\n\n{refusal}It's 09:00")
    expect played.replace(refusal, "") == as_suspect(case, "{typed}; ; auto")
  })
}

test "the detective has no undo" {
  with_game(() => {
    expect as_detective(2, "ask 10:30; undo; notes") == as_detective(2, "ask 10:30; help; notes")
  })
}

test "the whole journey can be made again, and then the same question is put" {
  with_game(() => {
    played = as_suspect(2, "auto; undo; done; 14 c; undo; undo; undo; 11 a; 12 c; done; hint; quit")
    expect played.contains("Not yet. You have to") and played.contains("That train left at 12:46.")
    expect ["First, your", "Your commands:", "Your answers:", "I wasn't at"].all(
      once => played.count(once) == 1
    )
    expect has_paragraph(played, """
      Your real journey, which the Inspector can't see:
        train 11  10:11 Embley   -> 10:45 Amberly
        train 12  11:13 Amberly  -> 11:33 Cromley

      "Where were you at 15:00?"
      (Really, you were at Cromley.)

      You could say that you made this journey:
        train 11  10:11 Embley   -> 10:25 Cromley
      That would put you at Cromley.
      """)
  })
}

test "the notes, the constable and the ending go by the new journey" {
  with_game(() => {
    played = as_suspect(
      16,
      "11 e; 13 a; done; Ashby; Ashby; undo; 15 a; done; notes; Flixby; Ashby; Flixby",
    )
    expect has_paragraph(played, """
      Statements
        1. "I wasn't at Elmsea on any of those hours."
        2. "At 13:00 I was at Ashby."
        3. "At 14:30 I was at Ashby."
      Verified facts
        09:00 at Flixby
        17:00 at Ashby

      Your real journey, which the Inspector can't see:
        train 11  09:42 Flixby   -> 09:57 Elmsea
        train 15  13:06 Elmsea   -> 13:34 Ashby
      """)
    expect has_paragraph(played, """
      "Constable, look into statement 2."
      The constable finds no witness for statement 2. But a guard saw the suspect at
      13:30 on train 15, between Chilham and Ashby.
      """)
    expect played.contains("""
        train 15  13:06 Elmsea   -> 13:34 Ashby
      The clock at Elmsea was striking 11:00.
      Statement 2 was a lie: at 13:00 the suspect was at Elmsea.
      """)
  })
}

test "notes, route and auto work while thinking back" {
  with_game(() => {
    played = as_suspect(21, "36 a; 39 e; 36; undo; notes; route a 12:00 b; auto; help; quit")
    expect played.contains("""
      17:00, and went everywhere by train.

      Statements
        1. "I wasn't at Arnside on any of those hours."
        2. "At 14:30 I was on train 36, between Flixby and Arnside."
      Verified facts
        09:00 at Flixby
        17:00 at Embley

      Your real journey, which the Inspector can't see:
        train 36  14:13 Flixby   -> 14:32 Arnside

      It's 14:32, and you're at Arnside.
      """)
    expect played.contains("The quickest way to Bexhall:")
    expect played.contains("""
        train 39  15:37 Arnside  -> 16:10 Embley

      "Where were you at 12:30?"
      (Really, you were at Flixby.)

      Your answers:
      """)
  })
}

test "the same journey again leaves the game as it would have been" {
  with_game(() => {
    again = "undo; 23 a; done"
    played = as_suspect(777, "{case_777_journey}; 10; {again}; a; a; a; {again}; a; a")
    expect played.count("think back") == 2 and played.contains("THE ALIBI STANDS")
    expect without_going_back(played) == as_suspect(777, "{case_777_to_sixth_question}; a")
  })
}

test "the same journey again by auto doesn't change a later auto" {
  with_game(() => {
    // There's only one way on from Arnside.
    (journey, afresh) = ("36 a; 39 e", "undo; undo; auto; notes")
    detour = each("undo; auto; ", "undo; undo; auto; {"undo; ".repeat(9)}")
    expect without_going_back(as_suspect(21, "{journey}; {detour}{afresh}"))
      == without_going_back(as_suspect(21, "{journey}; {afresh}"))
  })
}

test "the report still stands when the suspect goes back at the sixth question" {
  with_game(() => {
    played = as_suspect(777, "{case_777_to_sixth_question}; undo; 15 a; 13 a; 23 a; done; a")
    expect has_paragraph(played, """
      You were seen at Amberly at 12:30, so that ride leaves no way to finish.

      It's 10:38, and you're at Fenwick.
        train 23 leaves at 11:10 for Edgecot 11:34, Durley 11:45, Amberly 12:06
      Which train, and where to?
      """)

    // Train 13 would fit the sighting, but it reaches Amberly before 12:00.
    expect has_paragraph(played, "After that, statement 3 would be true, but it found no witness.")
    expect without_going_back(played) == as_suspect(777, "{case_777_to_sixth_question}; a")
  })
}

test "done is refused if staying would make the constable wrong" {
  with_game(() => {
    // The suspect is back at Barrow by 11:38 with the errand done, and was on train 18 at 15:30.
    (answers, refusal) = each(
      ("a; 13; b; 18; b", "Not yet. You were seen on train 18 at 15:30."),
      ("b; b; 13; b; b", "Not yet. Statement 5 would be true, but it found no witness."),
    )
    played = as_suspect(3, "auto; {answers}; undo; undo; done")
    expect played.contains("\n\n{refusal}\n\nIt's 11:38, and you're at Barrow.")
    expect not played.contains("or done?")
  })
}

test "auto finishes the journey in a way that keeps to the sighting" {
  with_game(() => {
    played = as_suspect(3, "auto; a; 13; b; 18; b; undo; undo; done; auto; quit")
    expect has_paragraph(played, """
      Your real journey, which the Inspector can't see:
        train 20  09:49 Dalby    -> 10:02 Edgecot
        train 33  11:14 Edgecot  -> 11:38 Barrow
        train 17  14:27 Barrow   -> 14:45 Aldwick
        train 18  15:16 Aldwick  -> 15:34 Barrow

      "Where were you at 16:00?"
      (Really, you were at Barrow.)
      """)
  })
}

test "after going back, the hint still keeps to an answer that found no witness" {
  with_game(() => {
    played = as_suspect(777, "{case_777_to_sixth_question}; undo; 15 a; 23 a; done; hint; a")
    expect has_paragraph(played, """
      You could say that you made this journey:
        train 10  10:03 Bexhall  -> 10:38 Fenwick
        train 13  10:49 Fenwick  -> 11:48 Amberly
      That would put you at Amberly.
      """)
    expect has_paragraph(played, "THE ALIBI STANDS. The suspect wins.")
  })
}
