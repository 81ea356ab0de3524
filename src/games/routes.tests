// Asking the Sergeant for a route.
import server/scenarios
import ./helpers { as_detective, as_suspect, has_paragraph, with_game, with_no_part }

with scenarios

test "a route can be asked for before a part is chosen" {
  with_game(() => {
    expect has_paragraph(with_no_part(2, "route e 10:30 a"), """
      Will you play the suspect or the detective?

      The quickest way to Amberly:
        train 13  11:53 Embley   -> 12:27 Amberly

      Will you play the suspect or the detective?
      """)
  })
}

test "a route from a train is shown from the station that it last left" {
  with_game(() => {
    typed = "route 11 10:30 Bex; route 11 1030 a; route farleigh 16 a"
    played = each(as_suspect(2, typed), as_detective(2, typed))
    expect has_paragraph(played, """
      The quickest way to Bexhall:
        train 11  10:25 Cromley  -> 10:45 Amberly
        train 25  12:15 Amberly  -> 12:31 Bexhall
      """)
    expect has_paragraph(played, """
      The quickest way to Amberly:
        train 11  10:25 Cromley  -> 10:45 Amberly
      """)
    expect has_paragraph(played, "No trains could get there that day.")
  })
}

test "the suspect can ask for a route in place of an answer" {
  with_game(() => {
    played = as_suspect(269, "20 e; 34 f; done; route d 15:00 a")
    expect has_paragraph(played, """
      The quickest way to Axford:
        train 29  15:35 Drayton  -> 15:53 Calder
        train 19  15:57 Calder   -> 16:35 Axford

      "Where were you at 13:00?"
      (Really, you were at Flixby.)
      """)
  })
}

test "a line that begins with route but doesn't name one is refused" {
  with_game(() => {
    rest = each("e 10:15 a", "11 12:00 a", "e 10:30 embley", "c 17:00 a", "")
    expect has_paragraph(as_suspect(2, "route {rest}"), """
      Give a station or a running train, an hour or half hour, and another station,
      as in: route B 12:30 E
      """)
  })
}
