// What `notes` shows.
import server/scenarios
import ./helpers {
  as_detective, as_suspect, case_777_answers, case_777_journey, case_777_to_sixth_question,
  has_paragraph, reply_after, with_game,
}

with scenarios

// What the suspect may type in case 777, while thinking back or at a question, without answering.
table Detour | line: Str {
  undo       | "undo"
  to_fenwick | "10 f"
  to_amberly | "23 a"
  too_early  | "13 a"
  done       | "done"
  auto       | "auto"
  hint       | "hint"
}

type AnswerCount = Int where 0 <= it <= 5

// What `notes` prints in case 777 after the suspect has typed these lines, as far as the real
// journey.
fn record_in_case_777(lines: [Text]) -> Text {
  reply_after(777, "suspect; {lines.join("; ")}", "notes").cut_text("Your real journey").0
}

test "before the first question, notes shows the briefing and the journey so far" {
  with_game(() => {
    expect as_suspect(3, "20 e; notes").contains("""
      arrested at Barrow at 17:00, and went everywhere by train.

      Your real journey, which the Inspector can't see:
        train 20  09:49 Dalby    -> 10:02 Edgecot

      It's 10:02, and you're at Edgecot.
      """)
  })
}

test "notes shows the statements and sightings while the suspect thinks back" {
  with_game(() => {
    played = as_suspect(777, "{case_777_to_sixth_question}; undo; notes; 13 a")
    expect has_paragraph(played, """
      Statements
        1. "I wasn't at Fenwick on any of those hours."
        2. "At 10:30 I was on train 10, between Calder and Fenwick."
        3. "At 12:00 I was at Amberly." (no witness)
        4. "At 13:30 I was at Amberly."
        5. "At 14:30 I was at Amberly."
        6. "At 15:30 I was at Amberly."
      Verified facts
        09:00 at Bexhall
        12:30 at Amberly
        17:00 at Amberly

      Your real journey, which the Inspector can't see:
        train 10  10:03 Bexhall  -> 10:38 Fenwick
      """)
    expect has_paragraph(played, "After that, statement 3 would be true, but it found no witness.")
  })
}

test "once the questions begin, only an answer changes the record that notes shows" (
  answered: AnswerCount,
  detours: [Detour; 3],
) {
  with_game(() => {
    var lines: List<Text> = [case_777_journey]
    lines.extend(case_777_answers[..answered])
    at_the_question = record_in_case_777(lines)
    expect at_the_question.count(`. "`) == 1 + answered
    lines.push("undo")
    for detour in detours {
      lines.push(detour.line)
      expect record_in_case_777(lines) == at_the_question
    }
  })
}

test "the detective's notes mark an answer that found no witness, and have no real journey" {
  with_game(() => {
    played = as_detective(16, "timetable; rules; ask 13:00; check 2; notes; release")
    expect played.count("THE TIMETABLE\n") == 2 and played.count("The suspect did it") == 2
    expect has_paragraph(played, """
      Statements
        1. "I wasn't at Elmsea on any of those hours."
        2. "At 13:00 I was at Chilham." (no witness)
      Verified facts
        09:00 at Flixby
        13:30 at Chilham
        17:00 at Ashby

      You have 5 questions and 1 check left. What next, Inspector?
      """)
  })
}
