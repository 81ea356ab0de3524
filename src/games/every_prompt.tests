// What all the prompts have in common, and their lists of commands.
import server/scenarios
import ./helpers {
  Command, as_detective, as_suspect, case_777_journey, reply_after, spend_everything, unwrapped,
  with_game, with_no_part,
}

with scenarios

// Each prompt of the game, and what to type to reach it in case 777.
table Prompt        | typed: Text {
  part              | ""
  first_ride        | "suspect"
  another_ride      | "suspect; 10 f; 23 a"
  question          | "suspect; auto"
  thinking_back     | "suspect; {case_777_journey}; 10; undo"
  back_at_the_start | "suspect; {case_777_journey}; 10; undo; undo"
  what_next         | "detective"
  all_spent         | "detective; {spend_everything}"
}

test "at every prompt, help lists the commands, and those that are common to all of them work" {
  with_game(() => {
    typed = each(Prompt.all).typed
    help = reply_after(777, typed, "help")
    expect help.starts_with("Your ") and help.contains("  notes, timetable, rules, help, quit\n")
    expect ["butler", "the", "the butler did it"].all(line => reply_after(777, typed, line) == help)
    expect reply_after(777, typed, "notes").contains("nobody counted")
    expect reply_after(777, typed, "timetable").starts_with("THE TIMETABLE")
    expect reply_after(777, typed, "rules").starts_with("The suspect did it")
    expect reply_after(777, typed, "quit; help") == ""
  })
}

test "at every prompt, only a blank line gets nothing but the same prompt again" {
  with_game(() => {
    typed = each(Prompt.all).typed
    silence = reply_after(777, typed, "")
    expect Command.all.filter(command => reply_after(777, typed, command.line) == silence) == []
  })
}

test "both of the suspect's lists of commands offer routes" {
  with_game(() => {
    expect as_suspect(2, "auto").count(
      """
          notes, timetable, rules, help, quit
        Free at any time:
          route B 12:30 E   the quickest way to E, from B or from a train at 12:30
        """
        + "\n\n"
    ) == 2
  })
}

test "the list of answers offers undo" {
  with_game(() => {
    expect as_suspect(2, "auto; help").count("""
        hint    see a false itinerary that you could keep to
        undo    take back the last train of your real journey
        notes, timetable, rules, help, quit
      """)
      == 2
  })
}

test "the detective's commands offer routes and theories" {
  with_game(() => {
    expect as_detective(2, "").contains("""
        notes, timetable, rules, help, quit
      Free at any time:
        route B 12:30 E   the quickest way to E, from B or from a train at 12:30
        theories          which answers would be lies, for each hour of the crime
        theory 12:00      a journey that would commit the crime at 12:00
      """)
  })
}

test "quitting, or the end of the input, leaves the case open" {
  with_game(() => {
    expect unwrapped(as_detective(2, each("quit; release", "ask 12", "")))
      .ends_with("run with --case 2.")
  })
}

test "any commands, in any order, lead to an ending or an open case" (
  lines: List<Command>,
  noise: Text,
) {
  with_game(() => {
    played =
      unwrapped(with_no_part(2, (lines.map(command => Text(command.line)) + [noise]).join("; ")))
    expect played.ends_with("run with --case 2.") != played.contains("WHAT REALLY HAPPENED")
  })
}
