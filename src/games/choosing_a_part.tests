// The question about which part to play.
import server/scenarios
import ./helpers { unwrapped, with_game, with_no_part }

with scenarios

test "the player is asked which part to take" {
  with_game(() => {
    expect unwrapped(with_no_part(2, "butler; Detective; release")).contains("THE ALIBI STANDS")
    expect unwrapped(with_no_part(2, "s")).contains("First, your secret journey.")
  })
}

test "the word \"the\" is passed over in the name of a part" {
  with_game(() => {
    part = each("suspect", "detective", "s", "det")
    expect with_no_part(3, "the {part}") == with_no_part(3, part)
  })
}

test "help and notes work before a part is chosen, and a blank line only repeats the question" {
  with_game(() => {
    question = "Will you play the suspect or the detective?"
    help = """
      Your commands:
        suspect     make a secret journey, and lie about it
        detective   question the suspect, and try to break the alibi
        notes, timetable, rules, help, quit
      Free at any time:
        route B 12:30 E   the quickest way to E, from B or from a train at 12:30
      """
    briefing = """
      The bishop's tea was poisoned in the refreshment room at Amberly. The station
      clock was striking, but nobody counted the strokes: it was 11:00, 12:00, 13:00,
      14:00 or 15:00. The suspect was seen at Embley at 09:00, was arrested at
      Cromley at 17:00, and went everywhere by train.
      """
    played = with_no_part(2, "help; notes; ; butler; the; The Detective; quit")
    expect played.contains(
      [
        question,
        help,
        question,
        briefing,
        question,
        question,
        help,
        question,
        help,
        question,
        "The suspect is brought in",
      ].join("\n\n")
    )
  })
}
