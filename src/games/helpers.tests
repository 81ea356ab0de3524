// The tests in this folder play whole games, by running the real main on a simulated machine. There
// is a file for each subject, and this one has what they share.
//
// What's typed is written on one line, with "; " in place of each Enter.
import server/scenarios { run_command }
import ../main

// In case 2, the suspect goes from Embley to Cromley, and the crime is at Amberly. The computer
// commits it at 11:00, and says that it was at Embley all morning. This journey goes to Amberly for
// 11:00, back to Embley, and on to Cromley at 13:19.
pub const case_2_journey = "11 a; 12 e; 15 c; done"

// In case 777, this journey takes in the crime at Fenwick, and reaches Amberly at 12:06.
pub const case_777_journey = "10 f; 23 a; done"

// The five answers after which the constable reports. Only statement 3, about 12:00, is a lie. It
// finds no witness, and the suspect is seen at Amberly at 12:30.
pub const case_777_answers: List<Text> = ["10", "a", "a", "a", "a"]
pub const case_777_to_sixth_question = "{case_777_journey}; {case_777_answers.join("; ")}"

// This spends all of the detective's questions and checks, in any case.
pub const spend_everything = "ask 10; ask 11; ask 12; ask 13; ask 14; ask 15; check 2; check 3"

pub fn with_game(scene: fn()) { scenarios.run(main.main, autostart: false, scene) }

// Each of these plays a case, and returns all that was printed. `with_no_part` starts at the
// question about which part to take.
pub fn with_no_part(case: Int, typed: Str) -> Text { printed("--case {case}", typed) }

pub fn as_detective(case: Int, typed: Str) -> Text {
  printed("--case {case} --as detective", typed)
}

pub fn as_suspect(case: Int, typed: Str) -> Text { printed("--case {case} --as suspect", typed) }

// Every game has to end well, in whole lines that fit the page.
fn printed(arguments: Str, typed: Str) -> Text {
  outcome = run_command(arguments, input: typed.replace("; ", "\n") + "\n")
  expect outcome.exit_code == 0 and outcome.stderr == ""
  expect outcome.stdout.ends_with("\n") and outcome.stdout.lines().all(line => line.size <= 79)
  outcome.stdout
}

// What one more line prints after `with_no_part(case, typed)`, up to and including the next prompt.
pub fn reply_after(case: Int, typed: Str, line: Str) -> Text {
  (before, _) = with_no_part(case, typed).cut_text("The case is left open.")
  (after, _) = with_no_part(case, "{typed}; {line}").cut_text("The case is left open.")
  after[before.size..]
}

// Puts the output on one line, so that a phrase is found wherever the lines broke.
pub fn unwrapped(output: Str) -> Text { output.words().list().join(" ") }

pub fn has_paragraph(output: Str, paragraph: Str) -> Bool { output.contains("\n\n{paragraph}\n\n") }

// Whether the output has each of these whole lines, in this order.
pub fn has_lines(output: Str, lines: [Text]) -> Bool {
  var found = 0
  for line in output.lines() {
    if found < lines.size and line == lines[found] { found += 1 }
  }

  found == lines.size
}

// A sample of every command in the game.
pub table Command | line: Str {
  suspect         | "suspect"
  detective       | "detective"
  auto            | "auto"
  undo            | "undo"
  done            | "done"
  ride            | "11 a"
  embley          | "e"
  amberly         | "a"
  train           | "12"
  hint            | "hint"
  notes           | "notes"
  ask_early       | "ask 10:30"
  ask_late        | "ask 16:30"
  check           | "check 2"
  accuse          | "accuse 2 1"
  route           | "route 11 10:30 c"
  theories        | "theories"
  theory          | "theory 11"
}
