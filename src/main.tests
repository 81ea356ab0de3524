// These tests run the real main on a simulated machine.
//
// In case 2, the suspect goes from Embley to Cromley, and the crime is at Amberly. The computer
// commits it at 11:00, and says that it was at Embley all morning.
import server/scenarios { run_command }

fn with_game(scene: fn()) { scenarios.run(main, autostart: false, scene) }

// Types the lines, which are separated by semicolons. Returns the output with its wrapping undone.
fn transcript(arguments: Str, typed: Str) -> Text {
  outcome = run_command(arguments, input: typed.replace("; ", "\n") + "\n")
  expect outcome.exit_code == 0 and outcome.stderr == ""
  expect outcome.stdout.ends_with("\n") and outcome.stdout.lines().all(line => line.size <= 79)
  outcome.stdout.words().list().join(" ")
}

fn as_detective(typed: Str) -> Text { transcript("--case 2 --as detective", typed) }

test "a case's number decides its timetable" with scenarios {
  with_game(() => {
    expect run_command("--case 7").stdout.contains("THE TIMETABLE")
    expect run_command("--case 7") == run_command("--case 7")
    expect run_command("--case 7") != run_command("--case 8")
  })
}

test "a random case is the one that its number gives" with scenarios {
  with_game(() => {
    printed = run_command("").stdout
    (_, some(number)) = printed.cut_last(' ') else panic("the last word is the case's number")
    expect run_command("--case {number.trim().trim_suffix(".")}").stdout == printed
  })
}

test "a wrong option exits with 2" with scenarios {
  with_game(() => {
    expect run_command(each("--case 0", "--case x", "extra")).exit_code == 2
  })
}

test "the detective wins by checking the right answer, and citing it" with scenarios {
  with_game(() => {
    played = as_detective("ask 10:30; check 2; accuse 2")
    expect played.contains(`2. "At 10:30 I was at Embley."`)
    expect played.contains("But a porter saw the suspect at 11:00 at Amberly.")
    expect played.contains("THE ALIBI IS BROKEN")
  })
}

test "the detective loses by releasing, or by citing what the trains can connect" with scenarios {
  with_game(() => {
    typed = each("release", "ask 11:30; check 2; accuse 1, 2", "ASK 1030; Accuse 2 2 2 2")
    expect as_detective(typed).contains("THE ALIBI STANDS")
  })
}

test "a refused command costs the detective nothing" with scenarios {
  with_game(() => {
    (typed, reply) = each(
      ("ask 12:15", "Ask about an hour or a half hour"),
      ("ask teatime", "Ask about an hour or a half hour"),
      ("ask 12", "answered already"),
      ("check 1", "Check one of the answers"),
      ("check 99999999999999999999", "no statement with that number"),
      ("accuse 1 3", "no statement with that number"),
      ("accuse", "Your commands:"),
      ("notes", "Verified facts"),
      ("timetable", "minutes to change trains"),
      ("rules", "The suspect did it"),
    )
    (_, after) = as_detective("ask 12; {typed}").cut_text("What next, Inspector? 2.")
    expect after is some(rest)
      and rest.contains(reply)
      and rest.count("5 questions and 2 checks left") == 2
  })
}

test "the detective gets what the rules promise, and no more" with scenarios {
  with_game(() => {
    spent = "ask 10; ask 11; ask 12; ask 13; ask 14; ask 15; check 2; check 3"
    (typed, reply) = each(
      ("ask 16", "There are no questions left."),
      ("check 4", "There are no checks left."),
      ("accuse 1 2 3 4", "The magistrate will hear three statements at most."),
    )
    played = as_detective("{spent}; {typed}")
    expect ["may ask 6 times", "check 2 of the answers", "up to 3 statements"].all(
      promise => played.contains(promise)
    )
    prompt = "Do you accuse, Inspector, or release?"
    expect played.contains("{prompt} {reply} {prompt} The case is left open.")
  })
}

test "quitting, or the end of the input, leaves the case open" with scenarios {
  with_game(() => {
    expect as_detective(each("quit; release", "ask 12", "")).ends_with("run with --case 2.")
  })
}

test "the player is asked which part to take" with scenarios {
  with_game(() => {
    expect transcript("--case 2", "butler; Detective; release").contains("THE ALIBI STANDS")
    expect transcript("--case 2", "s").contains("First, your secret journey.")
  })
}

fn as_suspect(typed: Str) -> Text { transcript("--case 2 --as suspect", typed) }

// To Amberly for 11:00, back to Embley, and on to Cromley at 13:19.
const morning_crime = "11 a; 12 e; 15 c; done"

test "the suspect loses by giving answers that no train connects" with scenarios {
  with_game(() => {
    played = as_suspect("{morning_crime}; e; e; e; c; c")
    expect played.contains(`3. "At 12:30 I was at Embley." 6. "At 13:00 I was at Cromley."`)
    expect played.contains("THE ALIBI IS BROKEN")
  })
}

test "a refused ride or answer is explained, and asked for again" with scenarios {
  with_game(() => {
    (typed, reply) = each(
      ("20 a", "That train doesn't run from here to there."),
      ("11 a; 21 c", "That train left at 09:43."),
      ("11 a; 23 b", "It leaves at 10:49, and a change here takes 8 minutes."),
      ("19 c", "After that, you couldn't be at Amberly"),
      ("11 a; done", "Not yet."),
      ("11 a; undo; notes", "stayed at Embley"),
      ("hop", "Your commands:"),
      ("{morning_crime}; 10", "Train 10 wasn't running at 15:00."),
      ("{morning_crime}; hint", "That would put you at Cromley."),
    )
    played = as_suspect(typed)
    expect played.contains(reply) and not played.contains(`2. "At`)
  })
}

test "an answer about a train isn't taken down as a station" with scenarios {
  with_game(() => {
    typed = each("I was on a train", "on the train to Cromley")
    played = as_suspect("{morning_crime}; {typed}")
    expect not played.contains(`2. "At`) and played.count("Where were you at 15:00?") == 2
  })
}

test "the hint owns up when no journey fits the story" with scenarios {
  with_game(() => {
    // It takes all four statements to show that this story is impossible, so the questions go on.
    played = transcript("--case 57 --as suspect", "auto; 10; b; f; hint")
    expect not played.contains("You could say that you made this journey")
    expect played.contains("This one leaves out statement 4:")
  })
}

// What the Inspector asked, and which statements the constable was sent to check.
fn moves(played: Str) -> List<Text> {
  played.split('"')
    .filter(said => said.starts_with("Where") or said.starts_with("Constable"))
    .map(said => Text(said))
}

test "until the constable reports, the detective's moves don't depend on the real journey"
    with scenarios {
  with_game(() => {
    answers = "c; e; c; e; e"
    early = moves(as_suspect("{morning_crime}; {answers}"))
    late = moves(as_suspect("15 a; 16 c; done; {answers}"))
    expect early[5].starts_with("Constable") and early[..6] == late[..6]
  })
}

// Like `transcript`, but it keeps the lines as they were printed.
fn printed(arguments: Str, typed: Str) -> Text {
  outcome = run_command(arguments, input: typed.replace("; ", "\n") + "\n")
  expect outcome.exit_code == 0 and outcome.stderr == ""
  outcome.stdout
}

fn has_paragraph(output: Str, paragraph: Str) -> Bool { output.contains("\n\n{paragraph}\n\n") }

test "a route can be asked for before a part is chosen" with scenarios {
  with_game(() => {
    expect has_paragraph(printed("--case 2", "route e 10:30 a"), """
      Will you play the suspect or the detective?

      The quickest way to Amberly:
        train 13  11:53 Embley   -> 12:27 Amberly

      Will you play the suspect or the detective?
      """)
  })
}

test "a route from a train is shown from the station that it last left" with scenarios {
  with_game(() => {
    played = printed(
      "--case 2 --as {each("suspect", "detective")}",
      "route 11 10:30 Bex; route 11 1030 a; route farleigh 16 a",
    )
    expect has_paragraph(played, """
      The quickest way to Bexhall:
        train 11  10:25 Cromley  -> 10:45 Amberly
        train 25  12:15 Amberly  -> 12:31 Bexhall
      """)
    expect has_paragraph(played, """
      The quickest way to Amberly:
        train 11  10:25 Cromley  -> 10:45 Amberly
      """)
    expect has_paragraph(played, "No trains could get there that day.")
  })
}

test "the suspect can ask for a route in place of an answer" with scenarios {
  with_game(() => {
    played = printed("--case 269 --as suspect", "20 e; 34 f; done; route d 15:00 a")
    expect has_paragraph(played, """
      The quickest way to Axford:
        train 29  15:35 Drayton  -> 15:53 Calder
        train 19  15:57 Calder   -> 16:35 Axford

      "Where were you at 13:00?"
      (Really, you were at Flixby.)
      """)
  })
}

test "any other line that begins with route is refused" with scenarios {
  with_game(() => {
    rest = each("e 10:15 a", "11 12:00 a", "e 10:30 embley", "c 17:00 a", "")
    expect has_paragraph(printed("--case 2 --as suspect", "route {rest}"), """
      Give a station or a running train, an hour or half hour, and another station,
      as in: route B 12:30 E
      """)
  })
}

test "both of the suspect's lists of commands offer routes" with scenarios {
  with_game(() => {
    expect printed("--case 2 --as suspect", "auto").count(
      """
          notes, timetable, rules, help, quit
        Free at any time:
          route B 12:30 E   the quickest way to E, from B or from a train at 12:30
        """
        + "\n\n"
    ) == 2
  })
}

test "the detective's commands offer routes and theories" with scenarios {
  with_game(() => {
    expect printed("--case 2 --as detective", "").contains("""
        notes, timetable, rules, help, quit
      Free at any time:
        route B 12:30 E   the quickest way to E, from B or from a train at 12:30
        theories          which answers would be lies, for each hour of the crime
        theory 12:00      a journey that would commit the crime at 12:00
      """)
  })
}

test "the theories name the lies that each hour needs" with scenarios {
  with_game(() => {
    asked = "ask 10:30; ask 11:30; ask 12:30; ask 13:30; ask 14:30"
    played = printed("--case 2 --as detective", "theories; {asked}; theories; theory 13")
    expect has_paragraph(played, """
      The Sergeant's theories
        11:00: no answer need be a lie
        12:00: no answer need be a lie
        13:00: no answer need be a lie
        14:00: no answer need be a lie
        15:00: no answer need be a lie
      """)
    expect has_paragraph(played, """
      The Sergeant's theories
        11:00: statements 2 and 3 would be lies
        12:00: statements 2, 3, 4 and 5 would be lies
        13:00: statements 4 and 5 would be lies
        14:00: statement 6 would be a lie
        15:00: statement 6 would be a lie
      """)
    expect has_paragraph(played, """
      13:00: statements 4 and 5 would be lies
        train 13  11:53 Embley   -> 12:27 Amberly
        train 27  13:50 Amberly  -> 14:22 Cromley
      """)
  })
}

test "the constable's findings rule hours out" with scenarios {
  with_game(() => {
    checked = "ask 13:00; ask 14:00; check 2; check 3"
    played = printed("--case 16 --as detective", "{checked}; theories; theory 11:00; theory 14:00")
    expect has_paragraph(played, """
      The Sergeant's theories
        11:00: statement 2 would be a lie
        12:00: statement 2 would be a lie
        13:00: statement 2 would be a lie
        14:00: ruled out
        15:00: ruled out
      """)
    expect has_paragraph(played, """
      11:00: statement 2 would be a lie
        train 11  09:42 Flixby   -> 09:57 Elmsea
        train 15  13:06 Elmsea   -> 13:20 Chilham
        train 26  13:55 Chilham  -> 14:35 Ashby
      """)
    expect has_paragraph(played, "14:00: ruled out")
  })
}

test "any other line that begins with theory is refused" with scenarios {
  with_game(() => {
    played = printed("--case 2 --as detective", "theory {each("12:30", "", "10", "16", "12 13")}")
    expect has_paragraph(played, "The crime was at 11:00, 12:00, 13:00, 14:00 or 15:00.")
  })
}

test "theories still work when the questions and checks are spent" with scenarios {
  with_game(() => {
    spent = "ask 10; ask 11; ask 12; ask 13; ask 14; ask 15; check 2; check 3"
    played = as_detective("{spent}; theories; theory 11")
    expect played.contains("or release? The Sergeant's theories 11:00: statement")
    expect played.contains("or release? 11:00: statement")
  })
}

test "the suspect gets no theories" with scenarios {
  with_game(() => {
    (before, typed) = (each("", "auto; "), each("theories", "theory 12", "theory"))
    expect as_suspect("{before}{typed}") == as_suspect("{before}help")
  })
}

fn is_summed_up(output: Str, reason: Str) -> Bool {
  output.contains("\n\nTHE SUMMING-UP\n{reason}\n\nTHE SUSPECT'S STORY\n")
}

test "the summing-up names two places at one time" with scenarios {
  with_game(() => {
    expect is_summed_up(
      printed("--case 58 --as detective", "ask 12:00; ask 12:30; check 2; check 3; accuse 2 3"),
      "The suspect can't have been both on train 34 and at Chilham at 12:30.",
    )
  })
}

test "the summing-up shows how late the quickest way to a station is" with scenarios {
  with_game(() => {
    expect is_summed_up(printed("--case 2 --as detective", "ask 10:30; check 2; accuse 2"), """
      After being at Embley at 10:30, the suspect had to reach Amberly by 11:00.
      The quickest way is 87 minutes too late:
        train 13  11:53 Embley   -> 12:27 Amberly
      """)
  })
}

test "the summing-up counts the change to a train" with scenarios {
  with_game(() => {
    played = printed("--case 406 --as suspect", "21 d; 36 e; 18 f; 26; Aldwick; Aldwick; 25; 13")
    expect played.contains("that it takes to change at\nEdgecot.\n\nTHE SUMMING-UP")
    expect is_summed_up(played, """
      After being at Barrow at 09:00, the suspect had to reach Edgecot by 11:41, to
      change to train 13.
      The quickest way is 1 minute too late:
        train 21  10:15 Barrow   -> 10:41 Dalby
        train 32  11:20 Dalby    -> 11:42 Edgecot
      """)
  })
}

test "the summing-up says when no trains could get there" with scenarios {
  with_game(() => {
    expect is_summed_up(printed("--case 21 --as suspect", "32 a; 39 e; Bexhall"), """
      After being at Bexhall at 14:30, the suspect had to reach Embley by 17:00.
      No trains could get there that day.
      """)
  })
}

test "the summing-up names the hours on which the denial fails" with scenarios {
  with_game(() => {
    expect is_summed_up(printed("--case 2 --as detective", "ask 10:30; check 2; accuse 1"), """
      Every journey that fits the rest is at Amberly at 11:00, which the suspect
      denied.
      """)
    expect is_summed_up(printed("--case 269 --as suspect", "20 e; 34 f; done; 34"), """
      Every journey that fits the rest is at Edgecot at 11:00 or 12:00, which the
      suspect denied.
      """)
  })
}

test "an alibi that stands isn't summed up" with scenarios {
  with_game(() => {
    played =
      transcript("--case 16 --as detective", "ask 13; ask 14; check 2; check 3; accuse 1 2 3")
    expect played.contains("THE ALIBI STANDS") and not played.contains("SUMMING-UP")
  })
}

table Typed | line: Str {
  suspect   | "suspect"
  detective | "detective"
  auto      | "auto"
  undo      | "undo"
  done      | "done"
  ride      | "11 a"
  embley    | "e"
  amberly   | "a"
  train     | "12"
  hint      | "hint"
  notes     | "notes"
  ask_early | "ask 10:30"
  ask_late  | "ask 16:30"
  check     | "check 2"
  accuse    | "accuse 2 1"
  route     | "route 11 10:30 c"
  theories  | "theories"
  theory    | "theory 11"
}

test "any commands, in any order, lead to an ending or an open case" (
  lines: List<Typed>,
  noise: Text,
) with scenarios {
  with_game(() => {
    played = transcript("--case 2", (lines.map(typed => Text(typed.line)) + [noise]).join("; "))
    expect played.ends_with("run with --case 2.") != played.contains("WHAT REALLY HAPPENED")
  })
}
