// The game in which the player is the detective.
import random { Rng }
import ./clock
import ./duel { Duel, Ending }
import ./fairness
import ./inquiry { Inquiry, Refusal }
import ./mystery { Case }
import ./narration
import ./player { Player, help_page, say }
import ./sergeant
import ./suspect
import ./wording { Numeral }

const commands = """
  Your commands:
    ask 12:30    ask where the suspect was, on any hour or half hour
    check 3      send the constable to check statement 3
    accuse 1 3   cite statements 1 and 3, and end the case
    release      let the suspect go, and end the case
  """

const theory_commands = """
    theories          which answers would be lies, for each hour of the crime
    theory 12:00      a journey that would commit the crime at 12:00
  """

const help = help_page(commands, also_free: theory_commands)

type NotUnderstood {}

pub fn play(edit player: Player, edit rng: Rng, take case: Case) -> Ending {
  proved require fairness.has_fair_journey(case)

  // One question and one check would win against the journey that the game goes by.
  claim before obey(duel, _) { fairness.is_fair(duel.inquiry.case, duel.truth) }

  var duel = Duel.new(case, suspect.plan_journey(edit rng, case))
  say(
    "The suspect is brought in, and makes a statement.\n{narration.latest_statement(duel.inquiry)}"
  )
  say(help)
  loop {
    words = player.reply(prompt(duel.inquiry), help)
    outcome = obey(edit duel, words) catch e {
      match e {
        Refusal(refusal) => say(refusal.message)
        NotUnderstood(_) => say(help)
      }

      continue
    }

    if outcome is some(ending) { return ending }
  }
}

fn prompt(inquiry: Inquiry) -> Text {
  if inquiry.questions_left() == 0 and inquiry.checks_left() == 0 {
    return "Do you accuse, Inspector, or release?"
  }

  "You have {inquiry.questions_left().with_noun("question", "questions")} and "
    + "{inquiry.checks_left().with_noun("check", "checks")} left. What next, Inspector?"
}

// Returns the ending, if the command closes the case.
fn obey(edit duel: Duel, words: [Text]) -> Ending? {
  // What's taken down is the answer that the suspect gave, with the whole record in view.
  claim before Duel.record_answer(now, answer) {
    answer == suspect.answer(now.inquiry, now.truth, answer.time)
  }

  // Asking the Sergeant costs nothing.
  claim if words is ["theories"] | ["theory", ..] {
    succeeds and result is none and identical(duel, old duel)
  }

  // Nor does a command that's refused.
  claim if fails { identical(duel, old duel) }

  // A statement is said not to exist only if the player typed a number that no statement has.
  claim if fails Refusal.no_such_statement {
    any word in words {
      parsed_int(word) is some(number) and not (1 <= number <= duel.inquiry.statements.size)
    }
  }

  match words {
    ["ask", word] => {
      time = clock.parse(word) else fail Refusal.bad_time
      duel.record_answer(suspect.answer(duel.inquiry, duel.truth, time))
      say(narration.latest_statement(duel.inquiry))
    }
    ["check", ..] => {
      [numeral] = wording.statement_numerals(words[1..]) else fail NotUnderstood {}
      finding = duel.check(statement_number(numeral))
      say(narration.constables_report(duel.inquiry, finding))
    }
    ["accuse", ..] => {
      numerals = wording.statement_numerals(words[1..])
      if numerals.is_empty() { fail NotUnderstood {} }
      return duel.accuse(Set.of(numerals.map(statement_number)).keys())
    }
    ["release"] => return duel.release()
    ["notes"] => say(narration.notebook(duel.inquiry))
    ["theories"] => say(sergeant.theories(duel.inquiry))
    ["theory", ..] => say(sergeant.theory_reply(duel.inquiry, words[1..]))
    else => fail NotUnderstood {}
  }

  none
}

fn statement_number(numeral: Numeral) -> Int {
  match numeral {
    :number(number) => number
    :too_large => fail Refusal.no_such_statement
  }
}
