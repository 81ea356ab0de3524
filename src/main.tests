// These tests run the real main on a simulated machine.
import server/scenarios { run_command }
import ./clock
import ./games/helpers {
  as_detective, as_suspect, case_2_journey, has_paragraph, spend_everything, unwrapped, with_game,
}
import ./inquiry { question_times }

with scenarios

test "a case's number decides its timetable" {
  with_game(() => {
    expect run_command("--case 7").stdout.contains("THE TIMETABLE")
    expect run_command("--case 7") == run_command("--case 7")
    expect run_command("--case 7") != run_command("--case 8")
  })
}

test "a random case is the one that its number gives" {
  with_game(() => {
    printed = run_command("").stdout
    (_, some(number)) = printed.cut_last(' ') else panic("the last word is the case's number")
    expect run_command("--case {number.trim().trim_suffix(".")}").stdout == printed
  })
}

test "a wrong option exits with 2" {
  with_game(() => {
    expect run_command(each("--case 0", "--case x", "extra")).exit_code == 2
  })
}

test "the detective wins by checking the right answer, and citing it" {
  with_game(() => {
    played = unwrapped(as_detective(2, "ask 10:30; check 2; accuse 2"))
    expect played.contains(`2. "At 10:30 I was at Embley."`)
    expect played.contains("But a porter saw the suspect at 11:00 at Amberly.")
    expect played.contains("THE ALIBI IS BROKEN")
  })
}

test "the detective loses by releasing, or by citing what the trains can connect" {
  with_game(() => {
    typed = each("release", "ask 11:30; check 2; accuse 1, 2", "ASK 1030; Accuse 2 2 2 2")
    expect unwrapped(as_detective(2, typed)).contains("THE ALIBI STANDS")
  })
}

test "a refused command costs the detective nothing" {
  with_game(() => {
    (typed, reply) = each(
      ("ask 12:15", "Ask about an hour or a half hour"),
      ("ask teatime", "Ask about an hour or a half hour"),
      ("ask 12", "answered already"),
      ("check 1", "Check one of the answers"),
      ("check 99999999999999999999", "no statement with that number"),
      ("accuse 1 3", "no statement with that number"),
      ("accuse", "Your commands:"),
      ("notes", "Verified facts"),
      ("timetable", "minutes to change trains"),
      ("rules", "The suspect did it"),
    )
    (_, after) = unwrapped(as_detective(2, "ask 12; {typed}")).cut_text("What next, Inspector? 2.")
    expect after is some(rest)
      and rest.contains(reply)
      and rest.count("5 questions and 2 checks left") == 2
  })
}

test "the detective gets what the rules promise, and no more" {
  with_game(() => {
    (typed, reply) = each(
      ("ask 16", "There are no questions left."),
      ("check 4", "There are no checks left."),
      ("accuse 1 2 3 4", "The magistrate will hear three statements at most."),
    )
    played = unwrapped(as_detective(2, "{spend_everything}; {typed}"))
    expect ["may ask 6 times", "check 2 of the answers", "up to 3 statements"].all(
      promise => played.contains(promise)
    )
    prompt = "Do you accuse, Inspector, or release?"
    expect played.contains("{prompt} {reply} {prompt} The case is left open.")
  })
}

test "the suspect loses by giving answers that no train connects" {
  with_game(() => {
    played = unwrapped(as_suspect(2, "{case_2_journey}; e; e; e; c; c"))
    expect played.contains(`3. "At 12:30 I was at Embley." 6. "At 13:00 I was at Cromley."`)
    expect played.contains("THE ALIBI IS BROKEN")
  })
}

test "a refused ride or answer is explained, and asked for again" {
  with_game(() => {
    (typed, reply) = each(
      ("20 a", "That train doesn't run from here to there."),
      ("11 a; 21 c", "That train left at 09:43."),
      ("11 a; 23 b", "It leaves at 10:49, and a change here takes 8 minutes."),
      ("19 c", "After that, you couldn't be at Amberly"),
      ("11 a; done", "Not yet."),
      ("11 a; undo; notes", "stayed at Embley"),
      ("hop", "Your commands:"),
      ("{case_2_journey}; 10", "Train 10 wasn't running at 15:00."),
      ("{case_2_journey}; hint", "That would put you at Cromley."),
    )
    played = unwrapped(as_suspect(2, typed))
    expect played.contains(reply) and not played.contains(`2. "At`)
  })
}

test "an answer about a train isn't taken down as a station" {
  with_game(() => {
    typed = each("I was on a train", "on the train to Cromley")
    played = unwrapped(as_suspect(2, "{case_2_journey}; {typed}"))
    expect not played.contains(`2. "At`) and played.count("Where were you at 15:00?") == 2
  })
}

test "the hint owns up when no journey fits the story" {
  with_game(() => {
    // It takes all four statements to show that this story is impossible, so the questions go on.
    played = unwrapped(as_suspect(57, "auto; 10; b; f; hint"))
    expect not played.contains("You could say that you made this journey")
    expect played.contains("This one leaves out statement 4:")
  })
}

// What the Inspector asked, and which statements the constable was sent to check.
fn moves(played: Str) -> List<Text> {
  played.split('"')
    .filter(said => said.starts_with("Where") or said.starts_with("Constable"))
    .map(said => Text(said))
}

test "until the constable reports, the detective's moves don't depend on the real journey" {
  with_game(() => {
    answers = "c; e; c; e; e"
    early = moves(unwrapped(as_suspect(2, "{case_2_journey}; {answers}")))
    late = moves(unwrapped(as_suspect(2, "15 a; 16 c; done; {answers}")))
    expect early[5].starts_with("Constable") and early[..6] == late[..6]
  })
}

test "one question and one check win the cases in which the suspect's first plan is too good" {
  with_game(() => {
    case = each(1646, 5747, 6834)
    expect question_times().any(time => {
      as_detective(case, "ask {clock.format(time)}; check 2; accuse 1 2")
        .contains("THE ALIBI IS BROKEN")
    })
  })
}

test "such a case keeps its timetable and its crime, in both parts" {
  with_game(() => {
    played = unwrapped(each(as_suspect(1646, ""), as_detective(1646, "")))
    expect played.contains("The vicar's prize marrow was stabbed to pulp on the platform at Dalby.")
  })
}

test "the suspect's part in such a case, and the next case, go as they always have" {
  with_game(() => {
    played = as_suspect(1646, "auto; hint; quit")
    expect has_paragraph(played, """
      Your real journey, which the Inspector can't see:
        train 31  09:55 Elmsea   -> 10:17 Bexhall
        train 13  11:21 Bexhall  -> 11:43 Amberly
        train 24  12:55 Amberly  -> 13:06 Dalby
        train 26  14:27 Dalby    -> 14:50 Elmsea
        train 28  15:39 Elmsea   -> 15:58 Fenwick
      """)
    expect played.contains("That would put you at Elmsea.")
    expect as_detective(1647, "ask 12:00; release").trim().ends_with("""
      WHAT REALLY HAPPENED
        train 12  11:53 Elmsea   -> 12:08 Farleigh
        train 17  14:24 Farleigh -> 15:03 Cromley
        train 19  16:08 Cromley  -> 16:19 Amberly
      The clock at Farleigh was striking 13:00.
      """)
  })
}

test "statements can be named as the game itself names them" {
  with_game(() => {
    played = as_detective(2, "ask 10:30; check statement 2; accuse 1 and 2")
    expect played.contains("THE ALIBI IS BROKEN")
    expect played == as_detective(2, "ask 10:30; check 2; accuse 1 2")
  })
}

test "a check or an accusation that isn't just numbers gets the list of commands" {
  with_game(() => {
    asked = "ask 13:00; ask 14:00"
    unclear = "check two; check 2 and 3; accuse and; accuse statements; accuse 1 or 2"
    refused = "accuse 1 and 9; check statement 1"
    played = as_detective(
      16,
      "{asked}; {unclear}; {refused}; check 2; check 3; accuse Statements 1, 2 and 3",
    )
    expect played.count("There's no statement with that number.") == 1
    expect played == as_detective(
      16,
      "{asked}; {"help; ".repeat(5)}accuse 9; check 1; check 2; check 3; accuse 1 2 3",
    )
  })
}
