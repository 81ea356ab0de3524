import cli
import io
import random
import ./as_detective
import ./as_suspect
import ./casebook
import ./duel { Role }
import ./ending_text
import ./narration
import ./player { Left, Player, help_page, say }
import ./railway_text
import ./wording

type CaseNumber = Int where it >= 1

// The Timetable Alibi: a duel of questions between a suspect and a detective.
data Options {
  case: CaseNumber?,  // play this case, and not a random one
  role: Role?,        // take this part, without being asked
}

Options is cli.Cli { case as "--case NUMBER", role as "--as" }

const help = help_page("""
  Your commands:
    suspect     make a secret journey, and lie about it
    detective   question the suspect, and try to break the alibi
  """)

fn choose_role(edit player: Player, briefing: Str) -> Role {
  loop {
    words = player.reply("Will you play the suspect or the detective?", help)
    if wording.role(words) is some(role) { return role }
    say(if words == ["notes"] { briefing } else { help })
  }
}

fn play(number: CaseNumber, role: Role?) {
  var rng = random.new(number)
  case = casebook.draw(edit rng)
  timetable = railway_text.timetable_page(case.setting.railway)
  briefing = narration.briefing(case.setting)
  say("THE TIMETABLE ALIBI: case {number}")
  say(narration.rules())
  say(timetable)
  say(briefing)

  var player =
    Player.new([("timetable", timetable), ("rules", narration.rules())], case.setting.railway)
  ending = match role else choose_role(edit player, briefing) {
    :suspect => as_suspect.play(edit player, edit rng, case)
    :detective => as_detective.play(edit player, edit rng, case)
  }

  say(ending_text.page(ending))
}

fn main() -> u8 {
  options = cli.read<Options>("alibi") catch e { return cli.report(e) }
  number = options.case else (1 + Random.below(99_999))
  play(number, options.role) catch e {
    match e {
      Left(_) => say("The case is left open. To start it again, run with --case {number}.")
      io.Error(reason) => return io.report(1, "alibi: {reason}")
    }
  }

  0
}
