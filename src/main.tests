// These tests run the real main on a simulated machine.
import server/scenarios { run_command }
import ./clock
import ./games/helpers {
  Command, as_detective, as_suspect, case_2_journey, case_777_answers, case_777_journey,
  case_777_to_sixth_question, has_paragraph, reply_after, spend_everything, unwrapped, with_game,
  with_no_part,
}
import ./inquiry { question_times }

with scenarios

test "a case's number decides its timetable" {
  with_game(() => {
    expect run_command("--case 7").stdout.contains("THE TIMETABLE")
    expect run_command("--case 7") == run_command("--case 7")
    expect run_command("--case 7") != run_command("--case 8")
  })
}

test "a random case is the one that its number gives" {
  with_game(() => {
    printed = run_command("").stdout
    (_, some(number)) = printed.cut_last(' ') else panic("the last word is the case's number")
    expect run_command("--case {number.trim().trim_suffix(".")}").stdout == printed
  })
}

test "a wrong option exits with 2" {
  with_game(() => {
    expect run_command(each("--case 0", "--case x", "extra")).exit_code == 2
  })
}

test "the detective wins by checking the right answer, and citing it" {
  with_game(() => {
    played = unwrapped(as_detective(2, "ask 10:30; check 2; accuse 2"))
    expect played.contains(`2. "At 10:30 I was at Embley."`)
    expect played.contains("But a porter saw the suspect at 11:00 at Amberly.")
    expect played.contains("THE ALIBI IS BROKEN")
  })
}

test "the detective loses by releasing, or by citing what the trains can connect" {
  with_game(() => {
    typed = each("release", "ask 11:30; check 2; accuse 1, 2", "ASK 1030; Accuse 2 2 2 2")
    expect unwrapped(as_detective(2, typed)).contains("THE ALIBI STANDS")
  })
}

test "a refused command costs the detective nothing" {
  with_game(() => {
    (typed, reply) = each(
      ("ask 12:15", "Ask about an hour or a half hour"),
      ("ask teatime", "Ask about an hour or a half hour"),
      ("ask 12", "answered already"),
      ("check 1", "Check one of the answers"),
      ("check 99999999999999999999", "no statement with that number"),
      ("accuse 1 3", "no statement with that number"),
      ("accuse", "Your commands:"),
      ("notes", "Verified facts"),
      ("timetable", "minutes to change trains"),
      ("rules", "The suspect did it"),
    )
    (_, after) = unwrapped(as_detective(2, "ask 12; {typed}")).cut_text("What next, Inspector? 2.")
    expect after is some(rest)
      and rest.contains(reply)
      and rest.count("5 questions and 2 checks left") == 2
  })
}

test "the detective gets what the rules promise, and no more" {
  with_game(() => {
    (typed, reply) = each(
      ("ask 16", "There are no questions left."),
      ("check 4", "There are no checks left."),
      ("accuse 1 2 3 4", "The magistrate will hear three statements at most."),
    )
    played = unwrapped(as_detective(2, "{spend_everything}; {typed}"))
    expect ["may ask 6 times", "check 2 of the answers", "up to 3 statements"].all(
      promise => played.contains(promise)
    )
    prompt = "Do you accuse, Inspector, or release?"
    expect played.contains("{prompt} {reply} {prompt} The case is left open.")
  })
}

test "quitting, or the end of the input, leaves the case open" {
  with_game(() => {
    expect unwrapped(as_detective(2, each("quit; release", "ask 12", "")))
      .ends_with("run with --case 2.")
  })
}

test "the player is asked which part to take" {
  with_game(() => {
    expect unwrapped(with_no_part(2, "butler; Detective; release")).contains("THE ALIBI STANDS")
    expect unwrapped(with_no_part(2, "s")).contains("First, your secret journey.")
  })
}

test "the suspect loses by giving answers that no train connects" {
  with_game(() => {
    played = unwrapped(as_suspect(2, "{case_2_journey}; e; e; e; c; c"))
    expect played.contains(`3. "At 12:30 I was at Embley." 6. "At 13:00 I was at Cromley."`)
    expect played.contains("THE ALIBI IS BROKEN")
  })
}

test "a refused ride or answer is explained, and asked for again" {
  with_game(() => {
    (typed, reply) = each(
      ("20 a", "That train doesn't run from here to there."),
      ("11 a; 21 c", "That train left at 09:43."),
      ("11 a; 23 b", "It leaves at 10:49, and a change here takes 8 minutes."),
      ("19 c", "After that, you couldn't be at Amberly"),
      ("11 a; done", "Not yet."),
      ("11 a; undo; notes", "stayed at Embley"),
      ("hop", "Your commands:"),
      ("{case_2_journey}; 10", "Train 10 wasn't running at 15:00."),
      ("{case_2_journey}; hint", "That would put you at Cromley."),
    )
    played = unwrapped(as_suspect(2, typed))
    expect played.contains(reply) and not played.contains(`2. "At`)
  })
}

test "an answer about a train isn't taken down as a station" {
  with_game(() => {
    typed = each("I was on a train", "on the train to Cromley")
    played = unwrapped(as_suspect(2, "{case_2_journey}; {typed}"))
    expect not played.contains(`2. "At`) and played.count("Where were you at 15:00?") == 2
  })
}

test "the hint owns up when no journey fits the story" {
  with_game(() => {
    // It takes all four statements to show that this story is impossible, so the questions go on.
    played = unwrapped(as_suspect(57, "auto; 10; b; f; hint"))
    expect not played.contains("You could say that you made this journey")
    expect played.contains("This one leaves out statement 4:")
  })
}

// What the Inspector asked, and which statements the constable was sent to check.
fn moves(played: Str) -> List<Text> {
  played.split('"')
    .filter(said => said.starts_with("Where") or said.starts_with("Constable"))
    .map(said => Text(said))
}

test "until the constable reports, the detective's moves don't depend on the real journey" {
  with_game(() => {
    answers = "c; e; c; e; e"
    early = moves(unwrapped(as_suspect(2, "{case_2_journey}; {answers}")))
    late = moves(unwrapped(as_suspect(2, "15 a; 16 c; done; {answers}")))
    expect early[5].starts_with("Constable") and early[..6] == late[..6]
  })
}

test "both of the suspect's lists of commands offer routes" {
  with_game(() => {
    expect as_suspect(2, "auto").count(
      """
          notes, timetable, rules, help, quit
        Free at any time:
          route B 12:30 E   the quickest way to E, from B or from a train at 12:30
        """
        + "\n\n"
    ) == 2
  })
}

test "the detective's commands offer routes and theories" {
  with_game(() => {
    expect as_detective(2, "").contains("""
        notes, timetable, rules, help, quit
      Free at any time:
        route B 12:30 E   the quickest way to E, from B or from a train at 12:30
        theories          which answers would be lies, for each hour of the crime
        theory 12:00      a journey that would commit the crime at 12:00
      """)
  })
}

test "the list of answers offers undo" {
  with_game(() => {
    expect as_suspect(2, "auto; help").count("""
        hint    see a false itinerary that you could keep to
        undo    take back the last train of your real journey
        notes, timetable, rules, help, quit
      """)
      == 2
  })
}

test "undo at a question takes back the day's last train" {
  with_game(() => {
    expect as_suspect(406, "21 d; 36 e; 18 f; undo").trim().ends_with("""
      (Really, you were at Edgecot.)

      The Inspector waits while you think back.

      It's 14:12, and you're at Edgecot.
        train 16 leaves at 14:24 for Frome 14:45
        train 18 leaves at 16:05 for Frome 16:26
      Which train, and where to?

      The case is left open. To start it again, run with --case 406.
      """)
  })
}

test "the whole journey can be made again, and then the same question is put" {
  with_game(() => {
    played = as_suspect(2, "auto; undo; done; 14 c; undo; undo; undo; 11 a; 12 c; done; hint; quit")
    expect played.contains("Not yet. You have to") and played.contains("That train left at 12:46.")
    expect ["First, your", "Your commands:", "Your answers:", "I wasn't at"].all(
      once => played.count(once) == 1
    )
    expect has_paragraph(played, """
      Your real journey, which the Inspector can't see:
        train 11  10:11 Embley   -> 10:45 Amberly
        train 12  11:13 Amberly  -> 11:33 Cromley

      "Where were you at 15:00?"
      (Really, you were at Cromley.)

      You could say that you made this journey:
        train 11  10:11 Embley   -> 10:25 Cromley
      That would put you at Cromley.
      """)
  })
}

test "the notes, the constable and the ending go by the new journey" {
  with_game(() => {
    played = as_suspect(
      16,
      "11 e; 13 a; done; Ashby; Ashby; undo; 15 a; done; notes; Flixby; Ashby; Flixby",
    )
    expect has_paragraph(played, """
      Statements
        1. "I wasn't at Elmsea on any of those hours."
        2. "At 13:00 I was at Ashby."
        3. "At 14:30 I was at Ashby."
      Verified facts
        09:00 at Flixby
        17:00 at Ashby

      Your real journey, which the Inspector can't see:
        train 11  09:42 Flixby   -> 09:57 Elmsea
        train 15  13:06 Elmsea   -> 13:34 Ashby
      """)
    expect has_paragraph(played, """
      "Constable, look into statement 2."
      The constable finds no witness for statement 2. But a guard saw the suspect at
      13:30 on train 15, between Chilham and Ashby.
      """)
    expect played.contains("""
        train 15  13:06 Elmsea   -> 13:34 Ashby
      The clock at Elmsea was striking 11:00.
      Statement 2 was a lie: at 13:00 the suspect was at Elmsea.
      """)
  })
}

test "notes, route and auto work while thinking back" {
  with_game(() => {
    played = as_suspect(21, "36 a; 39 e; 36; undo; notes; route a 12:00 b; auto; help; quit")
    expect played.contains("""
      17:00, and went everywhere by train.

      Statements
        1. "I wasn't at Arnside on any of those hours."
        2. "At 14:30 I was on train 36, between Flixby and Arnside."
      Verified facts
        09:00 at Flixby
        17:00 at Embley

      Your real journey, which the Inspector can't see:
        train 36  14:13 Flixby   -> 14:32 Arnside

      It's 14:32, and you're at Arnside.
      """)
    expect played.contains("The quickest way to Bexhall:")
    expect played.contains("""
        train 39  15:37 Arnside  -> 16:10 Embley

      "Where were you at 12:30?"
      (Really, you were at Flixby.)

      Your answers:
      """)
  })
}

// Cuts out each going back, along with the question that it interrupted.
fn without_going_back(output: Str) -> Text {
  var kept = List<Text>(), is_thinking = false
  for paragraph in output.split_text("\n\n") {
    if paragraph == "The Inspector waits while you think back." {
      _ = kept.pop()
      is_thinking = true
    }

    if paragraph.starts_with("\"Where were you") { is_thinking = false }
    if not is_thinking { kept.push(paragraph) }
  }

  kept.join("\n\n")
}

test "the same journey again leaves the game as it would have been" {
  with_game(() => {
    again = "undo; 23 a; done"
    played = as_suspect(777, "{case_777_journey}; 10; {again}; a; a; a; {again}; a; a")
    expect played.count("think back") == 2 and played.contains("THE ALIBI STANDS")
    expect without_going_back(played) == as_suspect(777, "{case_777_to_sixth_question}; a")
  })
}

test "the report still stands when the suspect goes back at the sixth question" {
  with_game(() => {
    played = as_suspect(777, "{case_777_to_sixth_question}; undo; 15 a; 13 a; 23 a; done; a")
    expect has_paragraph(played, """
      You were seen at Amberly at 12:30, so that ride leaves no way to finish.

      It's 10:38, and you're at Fenwick.
        train 23 leaves at 11:10 for Edgecot 11:34, Durley 11:45, Amberly 12:06
      Which train, and where to?
      """)

    // Train 13 would fit the sighting, but it reaches Amberly before 12:00.
    expect has_paragraph(played, "After that, statement 3 would be true, but it found no witness.")
    expect without_going_back(played) == as_suspect(777, "{case_777_to_sixth_question}; a")
  })
}

test "done is refused if staying would make the constable wrong" {
  with_game(() => {
    // The suspect is back at Barrow by 11:38 with the errand done, and was on train 18 at 15:30.
    (answers, refusal) = each(
      ("a; 13; b; 18; b", "Not yet. You were seen on train 18 at 15:30."),
      ("b; b; 13; b; b", "Not yet. Statement 5 would be true, but it found no witness."),
    )
    played = as_suspect(3, "auto; {answers}; undo; undo; done")
    expect played.contains("\n\n{refusal}\n\nIt's 11:38, and you're at Barrow.")
    expect not played.contains("or done?")
  })
}

test "the same journey again by auto doesn't change a later auto" {
  with_game(() => {
    // There's only one way on from Arnside.
    (journey, afresh) = ("36 a; 39 e", "undo; undo; auto; notes")
    detour = each("undo; auto; ", "undo; undo; auto; {"undo; ".repeat(9)}")
    expect without_going_back(as_suspect(21, "{journey}; {detour}{afresh}"))
      == without_going_back(as_suspect(21, "{journey}; {afresh}"))
  })
}

test "the detective has no undo" {
  with_game(() => {
    expect as_detective(2, "ask 10:30; undo; notes") == as_detective(2, "ask 10:30; help; notes")
  })
}

test "any commands, in any order, lead to an ending or an open case" (
  lines: List<Command>,
  noise: Text,
) {
  with_game(() => {
    played =
      unwrapped(with_no_part(2, (lines.map(command => Text(command.line)) + [noise]).join("; ")))
    expect played.ends_with("run with --case 2.") != played.contains("WHAT REALLY HAPPENED")
  })
}

test "one question and one check win the cases in which the suspect's first plan is too good" {
  with_game(() => {
    case = each(1646, 5747, 6834)
    expect question_times().any(time => {
      as_detective(case, "ask {clock.format(time)}; check 2; accuse 1 2")
        .contains("THE ALIBI IS BROKEN")
    })
  })
}

test "such a case keeps its timetable and its crime, in both parts" {
  with_game(() => {
    played = unwrapped(each(as_suspect(1646, ""), as_detective(1646, "")))
    expect played.contains("The vicar's prize marrow was stabbed to pulp on the platform at Dalby.")
  })
}

test "the suspect's part in such a case, and the next case, go as they always have" {
  with_game(() => {
    played = as_suspect(1646, "auto; hint; quit")
    expect has_paragraph(played, """
      Your real journey, which the Inspector can't see:
        train 31  09:55 Elmsea   -> 10:17 Bexhall
        train 13  11:21 Bexhall  -> 11:43 Amberly
        train 24  12:55 Amberly  -> 13:06 Dalby
        train 26  14:27 Dalby    -> 14:50 Elmsea
        train 28  15:39 Elmsea   -> 15:58 Fenwick
      """)
    expect played.contains("That would put you at Elmsea.")
    expect as_detective(1647, "ask 12:00; release").trim().ends_with("""
      WHAT REALLY HAPPENED
        train 12  11:53 Elmsea   -> 12:08 Farleigh
        train 17  14:24 Farleigh -> 15:03 Cromley
        train 19  16:08 Cromley  -> 16:19 Amberly
      The clock at Farleigh was striking 13:00.
      """)
  })
}

test "statements can be named as the game itself names them" {
  with_game(() => {
    played = as_detective(2, "ask 10:30; check statement 2; accuse 1 and 2")
    expect played.contains("THE ALIBI IS BROKEN")
    expect played == as_detective(2, "ask 10:30; check 2; accuse 1 2")
  })
}

test "a check or an accusation that isn't just numbers gets the list of commands" {
  with_game(() => {
    asked = "ask 13:00; ask 14:00"
    unclear = "check two; check 2 and 3; accuse and; accuse statements; accuse 1 or 2"
    refused = "accuse 1 and 9; check statement 1"
    played = as_detective(
      16,
      "{asked}; {unclear}; {refused}; check 2; check 3; accuse Statements 1, 2 and 3",
    )
    expect played.count("There's no statement with that number.") == 1
    expect played == as_detective(
      16,
      "{asked}; {"help; ".repeat(5)}accuse 9; check 1; check 2; check 3; accuse 1 2 3",
    )
  })
}

test "notes shows the statements and sightings while the suspect thinks back" {
  with_game(() => {
    played = as_suspect(777, "{case_777_to_sixth_question}; undo; notes; 13 a")
    expect has_paragraph(played, """
      Statements
        1. "I wasn't at Fenwick on any of those hours."
        2. "At 10:30 I was on train 10, between Calder and Fenwick."
        3. "At 12:00 I was at Amberly." (no witness)
        4. "At 13:30 I was at Amberly."
        5. "At 14:30 I was at Amberly."
        6. "At 15:30 I was at Amberly."
      Verified facts
        09:00 at Bexhall
        12:30 at Amberly
        17:00 at Amberly

      Your real journey, which the Inspector can't see:
        train 10  10:03 Bexhall  -> 10:38 Fenwick
      """)
    expect has_paragraph(played, "After that, statement 3 would be true, but it found no witness.")
  })
}

test "before the first question, notes shows the briefing and the journey so far" {
  with_game(() => {
    expect as_suspect(3, "20 e; notes").contains("""
      arrested at Barrow at 17:00, and went everywhere by train.

      Your real journey, which the Inspector can't see:
        train 20  09:49 Dalby    -> 10:02 Edgecot

      It's 10:02, and you're at Edgecot.
      """)
  })
}

// What the suspect may type in case 777, while thinking back or at a question, without answering.
table Detour | line: Str {
  undo       | "undo"
  to_fenwick | "10 f"
  to_amberly | "23 a"
  too_early  | "13 a"
  done       | "done"
  auto       | "auto"
  hint       | "hint"
}

type AnswerCount = Int where 0 <= it <= 5

// What `notes` prints in case 777 after the suspect has typed these lines, as far as the real
// journey.
fn record_in_case_777(lines: [Text]) -> Text {
  reply_after(777, "suspect; {lines.join("; ")}", "notes").cut_text("Your real journey").0
}

test "once the questions begin, only an answer changes the record that notes shows" (
  answered: AnswerCount,
  detours: [Detour; 3],
) {
  with_game(() => {
    var lines: List<Text> = [case_777_journey]
    lines.extend(case_777_answers[..answered])
    at_the_question = record_in_case_777(lines)
    expect at_the_question.count(`. "`) == 1 + answered
    lines.push("undo")
    for detour in detours {
      lines.push(detour.line)
      expect record_in_case_777(lines) == at_the_question
    }
  })
}

test "help and notes work before a part is chosen, and a blank line only repeats the question" {
  with_game(() => {
    question = "Will you play the suspect or the detective?"
    help = """
      Your commands:
        suspect     make a secret journey, and lie about it
        detective   question the suspect, and try to break the alibi
        notes, timetable, rules, help, quit
      Free at any time:
        route B 12:30 E   the quickest way to E, from B or from a train at 12:30
      """
    briefing = """
      The bishop's tea was poisoned in the refreshment room at Amberly. The station
      clock was striking, but nobody counted the strokes: it was 11:00, 12:00, 13:00,
      14:00 or 15:00. The suspect was seen at Embley at 09:00, was arrested at
      Cromley at 17:00, and went everywhere by train.
      """
    played = with_no_part(2, "help; notes; ; butler; the; The Detective; quit")
    expect played.contains(
      [
        question,
        help,
        question,
        briefing,
        question,
        question,
        help,
        question,
        help,
        question,
        "The suspect is brought in",
      ].join("\n\n")
    )
  })
}

test "the word \"the\" is passed over in the name of a part" {
  with_game(() => {
    part = each("suspect", "detective", "s", "det")
    expect with_no_part(3, "the {part}") == with_no_part(3, part)
  })
}

// Each prompt of the game, and what to type to reach it in case 777.
table Prompt        | typed: Text {
  part              | ""
  first_ride        | "suspect"
  another_ride      | "suspect; 10 f; 23 a"
  question          | "suspect; auto"
  thinking_back     | "suspect; {case_777_journey}; 10; undo"
  back_at_the_start | "suspect; {case_777_journey}; 10; undo; undo"
  what_next         | "detective"
  all_spent         | "detective; {spend_everything}"
}

test "at every prompt, help lists the commands, and those that are common to all of them work" {
  with_game(() => {
    typed = each(Prompt.all).typed
    help = reply_after(777, typed, "help")
    expect help.starts_with("Your ") and help.contains("  notes, timetable, rules, help, quit\n")
    expect ["butler", "the", "the butler did it"].all(line => reply_after(777, typed, line) == help)
    expect reply_after(777, typed, "notes").contains("nobody counted")
    expect reply_after(777, typed, "timetable").starts_with("THE TIMETABLE")
    expect reply_after(777, typed, "rules").starts_with("The suspect did it")
    expect reply_after(777, typed, "quit; help") == ""
  })
}

test "undo says so when there's no train to take back, and changes nothing" {
  with_game(() => {
    (case, typed) =
      each((3, ""), (3, "20 e; notes; undo"), (2, "auto; undo; done; 14 c; undo; undo"))
    refusal = "There's no train to take back.\n\n"
    played = as_suspect(case, "{typed}; undo; auto")
    expect played.count(refusal) == 1 and played.contains("\n\n{refusal}It's 09:00")
    expect played.replace(refusal, "") == as_suspect(case, "{typed}; ; auto")
  })
}

test "at every prompt, only a blank line gets nothing but the same prompt again" {
  with_game(() => {
    typed = each(Prompt.all).typed
    silence = reply_after(777, typed, "")
    expect Command.all.filter(command => reply_after(777, typed, command.line) == silence) == []
  })
}
