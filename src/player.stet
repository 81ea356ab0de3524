// The person at the terminal, and the commands that every prompt shares. Everything is read and
// printed in whole lines.
import io
import unicode/wrapping
import ./railway { Railway }
import ./sergeant

const page_width = 79

// The player typed "quit", or the input ended.
pub type Left {}

// `pages` holds what can be called up at any prompt, such as the timetable, by its command.
// Routes on `railway` can be asked for at any prompt too, so the game never hears of them.
pub unique type Player { input: io.Reader, pages: Map<Text, Text>, railway: Railway }

pub fn Player.new(pages: [(Text, Text)], take railway: Railway) -> Player {
  Player { input: io.stdin(), pages: Map.of_pairs(pages), railway }
}

const shared_help = """
    notes, timetable, rules, help, quit
  Free at any time:
    route B 12:30 E   the quickest way to E, from B or from a train at 12:30
  """

// Lists a prompt's own commands, then the shared ones, and then any more of its own that are free.
pub fn help_page(own: Str, also_free: Str = "") -> Text {
  (own.lines() + shared_help.lines() + also_free.lines()).join("\n")
}

// Prints the prompt, and returns the words of the reply in lower case. There's at least one. The
// shared commands are answered here, apart from `notes`, which shows something else at each prompt.
pub fn Player.reply(edit self, prompt: Str, help: Str) -> List<Text> {
  loop {
    say(prompt)
    line = @input.read_line() else fail Left {}
    words = line.utf8_lossy().lower_ascii().replace(",", " ").words().map(word => Text(word))
    if words == ["quit"] { fail Left {} }
    if words == ["help"] {
      say(help)
    } else if words is [word] and @pages.get(word) is some(page) {
      say(page)
    } else if words is ["route", ..] {
      say(sergeant.route_reply(@railway, words[1..]))
    } else if not words.is_empty() {
      return words
    }
  }
}

// Prints a paragraph, after a blank line. Lines that fit keep their spacing, so tables survive.
pub fn say(text: Str) {
  Console.print("")
  for line in text.lines() {
    if line.size <= page_width {
      Console.print(line)
    } else {
      for row in wrapping.at_spaces(line, F64(page_width), word => F64(word.size)) {
        Console.print(row)
      }
    }
  }
}
