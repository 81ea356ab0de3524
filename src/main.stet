import cli
import random
import ./mystery
import ./railway_text

type CaseNumber = Int where it >= 1

// The Timetable Alibi: a duel of questions between a suspect and a detective.
data Options {
  case: CaseNumber?,  // play this case, and not a random one
}

Options is cli.Cli { case as "--case NUMBER" }

fn main() -> u8 {
  options = cli.read<Options>("alibi") catch e { return cli.report(e) }
  number = options.case else (1 + Random.below(99_999))
  var rng = random.new(number)
  case = mystery.generate(edit rng)
  Console.print(railway_text.timetable_page(case.setting.railway))
  0
}
