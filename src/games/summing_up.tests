// The summing-up, which says why an alibi is broken.
import server/scenarios
import ./helpers { as_detective, as_suspect, unwrapped, with_game }

with scenarios

fn is_summed_up(output: Str, reason: Str) -> Bool {
  output.contains("\n\nTHE SUMMING-UP\n{reason}\n\nTHE SUSPECT'S STORY\n")
}

test "the summing-up names two places at one time" {
  with_game(() => {
    expect is_summed_up(
      as_detective(58, "ask 12:00; ask 12:30; check 2; check 3; accuse 2 3"),
      "The suspect can't have been both on train 34 and at Chilham at 12:30.",
    )
  })
}

test "the summing-up shows how late the quickest way to a station is" {
  with_game(() => {
    expect is_summed_up(as_detective(2, "ask 10:30; check 2; accuse 2"), """
      After being at Embley at 10:30, the suspect had to reach Amberly by 11:00.
      The quickest way is 87 minutes too late:
        train 13  11:53 Embley   -> 12:27 Amberly
      """)
  })
}

test "the summing-up counts the change to a train" {
  with_game(() => {
    played = as_suspect(406, "21 d; 36 e; 18 f; 26; Aldwick; Aldwick; 25; 13")
    expect played.contains("that it takes to change at\nEdgecot.\n\nTHE SUMMING-UP")
    expect is_summed_up(played, """
      After being at Barrow at 09:00, the suspect had to reach Edgecot by 11:41, to
      change to train 13.
      The quickest way is 1 minute too late:
        train 21  10:15 Barrow   -> 10:41 Dalby
        train 32  11:20 Dalby    -> 11:42 Edgecot
      """)
  })
}

test "the summing-up says when no trains could get there" {
  with_game(() => {
    expect is_summed_up(as_suspect(21, "32 a; 39 e; Bexhall"), """
      After being at Bexhall at 14:30, the suspect had to reach Embley by 17:00.
      No trains could get there that day.
      """)
  })
}

test "the summing-up names the hours on which the denial fails" {
  with_game(() => {
    expect is_summed_up(as_detective(2, "ask 10:30; check 2; accuse 1"), """
      Every journey that fits the rest is at Amberly at 11:00, which the suspect
      denied.
      """)
    expect is_summed_up(as_suspect(269, "20 e; 34 f; done; 34"), """
      Every journey that fits the rest is at Edgecot at 11:00 or 12:00, which the
      suspect denied.
      """)
  })
}

test "an alibi that stands isn't summed up" {
  with_game(() => {
    played = unwrapped(as_detective(16, "ask 13; ask 14; check 2; check 3; accuse 1 2 3"))
    expect played.contains("THE ALIBI STANDS") and not played.contains("SUMMING-UP")
  })
}
