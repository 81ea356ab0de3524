// These tests run the real main on a simulated machine.
//
// In case 2, the suspect goes from Embley to Cromley, and the crime is at Amberly. The computer
// commits it at 11:00, and says that it was at Embley all morning.
import server/scenarios { run_command }

fn with_game(scene: fn()) { scenarios.run(main, autostart: false, scene) }

// Types the lines, which are separated by semicolons. Returns the output with its wrapping undone.
fn transcript(arguments: Str, typed: Str) -> Text {
  outcome = run_command(arguments, input: typed.replace("; ", "\n") + "\n")
  expect outcome.exit_code == 0 and outcome.stderr == ""
  expect outcome.stdout.ends_with("\n") and outcome.stdout.lines().all(line => line.size <= 79)
  outcome.stdout.words().list().join(" ")
}

fn as_detective(typed: Str) -> Text { transcript("--case 2", typed) }

test "a case's number decides its timetable" with scenarios {
  with_game(() => {
    expect run_command("--case 7").stdout.contains("THE TIMETABLE")
    expect run_command("--case 7") == run_command("--case 7")
    expect run_command("--case 7") != run_command("--case 8")
  })
}

test "a wrong option exits with 2" with scenarios {
  with_game(() => {
    expect run_command(each("--case 0", "--case x", "extra")).exit_code == 2
  })
}

test "the detective wins by checking the right answer, and citing it" with scenarios {
  with_game(() => {
    played = as_detective("ask 10:30; check 2; accuse 2")
    expect played.contains(`2. "At 10:30 I was at Embley."`)
    expect played.contains("But a porter saw the suspect at 11:00 at Amberly.")
    expect played.contains("THE ALIBI IS BROKEN")
  })
}

test "the detective loses by releasing, or by citing what the trains can connect" with scenarios {
  with_game(() => {
    typed = each("release", "ask 11:30; check 2; accuse 1, 2", "ASK 1030; Accuse 2 2 2 2")
    expect as_detective(typed).contains("THE ALIBI STANDS")
  })
}

test "a refused command costs the detective nothing" with scenarios {
  with_game(() => {
    (typed, reply) = each(
      ("ask 12:15", "Ask about an hour or a half hour"),
      ("ask teatime", "Ask about an hour or a half hour"),
      ("ask 12", "answered already"),
      ("check 1", "Check one of the answers"),
      ("check 99999999999999999999", "no statement with that number"),
      ("accuse 1 3", "no statement with that number"),
      ("accuse", "Your commands:"),
      ("notes", "Verified facts"),
      ("timetable", "minutes to change trains"),
      ("rules", "The suspect did it"),
    )
    (_, after) = as_detective("ask 12; {typed}").cut_text("What next, Inspector? 2.")
    expect after is some(rest)
      and rest.contains(reply)
      and rest.count("5 questions and 2 checks left") == 2
  })
}

test "quitting, or the end of the input, leaves the case open" with scenarios {
  with_game(() => {
    expect as_detective(each("quit; release", "ask 12", "")).ends_with("run with --case 2.")
  })
}
