// Playing as the detective.
import server/scenarios
import ./helpers { as_detective, has_lines, spend_everything, unwrapped, with_game }

with scenarios

test "the detective wins by checking the right answer, and citing it" {
  with_game(() => {
    played = unwrapped(as_detective(2, "ask 10:30; check 2; accuse 2"))
    expect played.contains(`2. "At 10:30 I was at Embley."`)
    expect played.contains("But a porter saw the suspect at 11:00 at Amberly.")
    expect played.contains("THE ALIBI IS BROKEN")
  })
}

test "the detective loses by releasing, or by citing what the trains can connect" {
  with_game(() => {
    typed = each("release", "ask 11:30; check 2; accuse 1, 2", "ASK 1030; Accuse 2 2 2 2")
    expect unwrapped(as_detective(2, typed)).contains("THE ALIBI STANDS")
  })
}

test "a refused command costs the detective nothing" {
  with_game(() => {
    (typed, reply) = each(
      ("ask 12:15", "Ask about an hour or a half hour"),
      ("ask teatime", "Ask about an hour or a half hour"),
      ("ask 12", "answered already"),
      ("check 1", "Check one of the answers"),
      ("check 99999999999999999999", "no statement with that number"),
      ("accuse 1 3", "no statement with that number"),
      ("accuse", "Your commands:"),
      ("notes", "Verified facts"),
      ("timetable", "minutes to change trains"),
      ("rules", "The suspect did it"),
    )
    (_, after) = unwrapped(as_detective(2, "ask 12; {typed}")).cut_text("What next, Inspector? 2.")
    expect after is some(rest)
      and rest.contains(reply)
      and rest.count("5 questions and 2 checks left") == 2
  })
}

test "the detective gets what the rules promise, and no more" {
  with_game(() => {
    (typed, reply) = each(
      ("ask 16", "There are no questions left."),
      ("check 4", "There are no checks left."),
      ("accuse 1 2 3 4", "The magistrate will hear three statements at most."),
    )
    played = unwrapped(as_detective(2, "{spend_everything}; {typed}"))
    expect ["may ask 6 times", "check 2 of the answers", "up to 3 statements"].all(
      promise => played.contains(promise)
    )
    prompt = "Do you accuse, Inspector, or release?"
    expect played.contains("{prompt} {reply} {prompt} The case is left open.")
  })
}

test "statements can be named as the game itself names them" {
  with_game(() => {
    played = as_detective(2, "ask 10:30; check statement 2; accuse 1 and 2")
    expect played.contains("THE ALIBI IS BROKEN")
    expect played == as_detective(2, "ask 10:30; check 2; accuse 1 2")
  })
}

test "a check or an accusation that isn't just numbers gets the list of commands" {
  with_game(() => {
    asked = "ask 13:00; ask 14:00"
    unclear = "check two; check 2 and 3; accuse and; accuse statements; accuse 1 or 2"
    refused = "accuse 1 and 9; check statement 1"
    played = as_detective(
      16,
      "{asked}; {unclear}; {refused}; check 2; check 3; accuse Statements 1, 2 and 3",
    )
    expect played.count("There's no statement with that number.") == 1
    expect played == as_detective(
      16,
      "{asked}; {"help; ".repeat(5)}accuse 9; check 1; check 2; check 3; accuse 1 2 3",
    )
  })
}

test "after every kind of refusal, the wrong citation loses and the right one is named" {
  with_game(() => {
    questions =
      "ask 12:15; ask 17; ask 1030; ask 10.30; ask 9:30; ask 12; ask 13; ask 14; ask 15; ask 16"
    checks = "check 2; check 2; check 7; check 3"
    expect has_lines(as_detective(2, "{questions}; {checks}; accuse 1 2 3 4; accuse 4 4 5"), [
      "Ask about an hour or a half hour, from 09:30 to 16:30.",
      "Ask about an hour or a half hour, from 09:30 to 16:30.",
      `  2. "At 10:30 I was at Embley."`,
      "That question has been answered already.",
      `  3. "At 09:30 I was at Embley."`,
      "You have 1 question and 2 checks left. What next, Inspector?",
      "There are no questions left.",
      "That answer has been checked already.",
      "The constable confirms statement 7: a porter saw the suspect at 15:00 at",
      "There are no checks left.",
      "The magistrate will hear three statements at most.",
      "THE ALIBI STANDS. The suspect wins.",
      "The defence shows that this fits statements 4 and 5 and every verified fact:",
      "Citing statement 1 would have broken the alibi.",
    ])
  })
}
