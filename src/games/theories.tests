// Asking the Sergeant for theories.
import server/scenarios
import ./helpers { as_detective, as_suspect, has_paragraph, spend_everything, unwrapped, with_game }

with scenarios

test "the theories name the lies that each hour needs" {
  with_game(() => {
    asked = "ask 10:30; ask 11:30; ask 12:30; ask 13:30; ask 14:30"
    played = as_detective(2, "theories; {asked}; theories; theory 13")
    expect has_paragraph(played, """
      The Sergeant's theories
        11:00: no answer need be a lie
        12:00: no answer need be a lie
        13:00: no answer need be a lie
        14:00: no answer need be a lie
        15:00: no answer need be a lie
      """)
    expect has_paragraph(played, """
      The Sergeant's theories
        11:00: statements 2 and 3 would be lies
        12:00: statements 2, 3, 4 and 5 would be lies
        13:00: statements 4 and 5 would be lies
        14:00: statement 6 would be a lie
        15:00: statement 6 would be a lie
      """)
    expect has_paragraph(played, """
      13:00: statements 4 and 5 would be lies
        train 13  11:53 Embley   -> 12:27 Amberly
        train 27  13:50 Amberly  -> 14:22 Cromley
      """)
  })
}

test "the constable's findings rule hours out" {
  with_game(() => {
    checked = "ask 13:00; ask 14:00; check 2; check 3"
    played = as_detective(16, "{checked}; theories; theory 11:00; theory 14:00")
    expect has_paragraph(played, """
      The Sergeant's theories
        11:00: statement 2 would be a lie
        12:00: statement 2 would be a lie
        13:00: statement 2 would be a lie
        14:00: ruled out
        15:00: ruled out
      """)
    expect has_paragraph(played, """
      11:00: statement 2 would be a lie
        train 11  09:42 Flixby   -> 09:57 Elmsea
        train 15  13:06 Elmsea   -> 13:20 Chilham
        train 26  13:55 Chilham  -> 14:35 Ashby
      """)
    expect has_paragraph(played, "14:00: ruled out")
  })
}

test "theories still work when the questions and checks are spent" {
  with_game(() => {
    played = unwrapped(as_detective(2, "{spend_everything}; theories; theory 11"))
    expect played.contains("or release? The Sergeant's theories 11:00: statement")
    expect played.contains("or release? 11:00: statement")
  })
}

test "theory is refused without one of the crime's hours" {
  with_game(() => {
    played = as_detective(2, "theory {each("12:30", "", "10", "16", "12 13")}")
    expect has_paragraph(played, "The crime was at 11:00, 12:00, 13:00, 14:00 or 15:00.")
  })
}

test "the suspect gets no theories" {
  with_game(() => {
    (before, typed) = (each("", "auto; "), each("theories", "theory 12", "theory"))
    expect as_suspect(2, "{before}{typed}") == as_suspect(2, "{before}help")
  })
}
