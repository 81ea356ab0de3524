// The detective can win every case. In cases 1646, 5747 and 6834, none of the journeys that the
// computer suspect weighs is fair, so it has to look for another.
import server/scenarios
import ../clock
import ../inquiry { question_times }
import ./helpers { as_detective, as_suspect, has_lines, has_paragraph, unwrapped, with_game }

with scenarios

test "one question and one check win even when none of the journeys weighed is fair" {
  with_game(() => {
    case = each(1646, 5747, 6834)
    expect question_times().any(time => {
      as_detective(case, "ask {clock.format(time)}; check 2; accuse 1 2")
        .contains("THE ALIBI IS BROKEN")
    })
  })
}

test "in case 1646, the question to ask is about 12:00" {
  with_game(() => {
    expect has_lines(as_detective(1646, "ask 12:00; check 2; accuse 1 2"), [
      `  2. "At 12:00 I was at Amberly."`,
      "THE ALIBI IS BROKEN. The detective wins.",
      "  12:30 at Dalby",
      "The quickest way is 36 minutes too late:",
      "The clock at Dalby was striking 12:00.",
    ])
  })
}

test "case 1646 isn't drawn again in either part, since it has some fair journey" {
  with_game(() => {
    played = unwrapped(each(as_suspect(1646, ""), as_detective(1646, "")))
    expect played.contains("The vicar's prize marrow was stabbed to pulp on the platform at Dalby.")
  })
}

test "looking for a fair journey leaves auto and the hint in case 1646 alone" {
  with_game(() => {
    played = as_suspect(1646, "auto; hint; quit")
    expect has_paragraph(played, """
      Your real journey, which the Inspector can't see:
        train 31  09:55 Elmsea   -> 10:17 Bexhall
        train 13  11:21 Bexhall  -> 11:43 Amberly
        train 24  12:55 Amberly  -> 13:06 Dalby
        train 26  14:27 Dalby    -> 14:50 Elmsea
        train 28  15:39 Elmsea   -> 15:58 Fenwick
      """)
    expect played.contains("That would put you at Elmsea.")
  })
}

test "in case 1647, the computer suspect keeps the fair journey that it weighed" {
  with_game(() => {
    expect as_detective(1647, "ask 12:00; release").trim().ends_with("""
      WHAT REALLY HAPPENED
        train 12  11:53 Elmsea   -> 12:08 Farleigh
        train 17  14:24 Farleigh -> 15:03 Cromley
        train 19  16:08 Cromley  -> 16:19 Amberly
      The clock at Farleigh was striking 13:00.
      """)
  })
}
