// Playing as the suspect.
import server/scenarios
import ./helpers { as_suspect, case_2_journey, has_lines, unwrapped, with_game }

with scenarios

// What the Inspector asked, and which statements the constable was sent to check.
fn moves(played: Str) -> List<Text> {
  played.split('"')
    .filter(said => said.starts_with("Where") or said.starts_with("Constable"))
    .map(said => Text(said))
}

test "the suspect loses by giving answers that no train connects" {
  with_game(() => {
    played = unwrapped(as_suspect(2, "{case_2_journey}; e; e; e; c; c"))
    expect played.contains(`3. "At 12:30 I was at Embley." 6. "At 13:00 I was at Cromley."`)
    expect played.contains("THE ALIBI IS BROKEN")
  })
}

test "a refused ride or answer is explained, and asked for again" {
  with_game(() => {
    (typed, reply) = each(
      ("20 a", "That train doesn't run from here to there."),
      ("11 a; 21 c", "That train left at 09:43."),
      ("11 a; 23 b", "It leaves at 10:49, and a change here takes 8 minutes."),
      ("19 c", "After that, you couldn't be at Amberly"),
      ("11 a; done", "Not yet."),
      ("11 a; undo; notes", "stayed at Embley"),
      ("hop", "Your commands:"),
      ("{case_2_journey}; 10", "Train 10 wasn't running at 15:00."),
      ("{case_2_journey}; hint", "That would put you at Cromley."),
    )
    played = unwrapped(as_suspect(2, typed))
    expect played.contains(reply) and not played.contains(`2. "At`)
  })
}

test "an answer about a train isn't taken down as a station" {
  with_game(() => {
    typed = each("I was on a train", "on the train to Cromley")
    played = unwrapped(as_suspect(2, "{case_2_journey}; {typed}"))
    expect not played.contains(`2. "At`) and played.count("Where were you at 15:00?") == 2
  })
}

test "the hint owns up when no journey fits the story" {
  with_game(() => {
    // It takes all four statements to show that this story is impossible, so the questions go on.
    played = unwrapped(as_suspect(57, "auto; 10; b; f; hint"))
    expect not played.contains("You could say that you made this journey")
    expect played.contains("This one leaves out statement 4:")
  })
}

test "until the constable reports, the detective's moves don't depend on the real journey" {
  with_game(() => {
    answers = "c; e; c; e; e"
    early = moves(unwrapped(as_suspect(2, "{case_2_journey}; {answers}")))
    late = moves(unwrapped(as_suspect(2, "15 a; 16 c; done; {answers}")))
    expect early[5].starts_with("Constable") and early[..6] == late[..6]
  })
}

test "rides and answers can be sentences, and the game goes on after each that's refused" {
  with_game(() => {
    rides = "20 a; 19 c; take the 11 to Amberly; 21 c; 23 b; I take train 12 to Embley; 15 c; done"
    answers = "10; on a train; on the train to Cromley; I was at Cromley; I was on train 11"
    expect has_lines(as_suspect(2, "{rides}; {answers}; quit"), [
      "That train doesn't run from here to there.",
      "After that, you couldn't be at Amberly at 11:00, 12:00, 13:00, 14:00 or 15:00,",
      "It's 10:45, and you're at Amberly.",
      "That train left at 09:43.",
      "You can't catch it. It leaves at 10:49, and a change here takes 8 minutes.",
      "It's 11:47, and you're at Embley.",
      "  train 15  13:19 Embley   -> 13:33 Cromley",
      "Your answers:",
      "Train 10 wasn't running at 15:00. Try another answer.",
      "Your answers:",
      "Your answers:",
      `  2. "At 15:00 I was at Cromley."`,
      "Train 11 wasn't running at 13:00. Try another answer.",
    ])
  })
}

test "once the story is impossible, the hinted answer can be the one that breaks it" {
  with_game(() => {
    played = as_suspect(1858, "21 d; 22 e; 23 a; 24 f; 17 b; 38 e; 17; 12; 11; e; hint; e")
    expect has_lines(played, [
      "No journey fits all that's been said and verified. This one leaves out",
      "statement 3:",
      "That would put you at Embley.",
      "THE ALIBI IS BROKEN. The detective wins.",
      `  3. "At 12:00 I was on train 12, between Carnby and Flixby."`,
      `  6. "At 12:30 I was at Embley."`,
      "After being on train 12 at 12:00, the suspect had to reach Embley by 12:30.",
      "The quickest way is 24 minutes too late:",
      "No journey fits all that was said. This one leaves out statement 3.",
      "The clock at Burnage was striking 15:00.",
    ])
  })
}
