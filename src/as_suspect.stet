// The game in which the player is the suspect, and the computer asks the questions.
import random { Rng }
import ./clock { Minute }
import ./detective
import ./duel { Duel, Ending }
import ./hint
import ./inquiry { Whereabouts }
import ./mystery { Case }
import ./narration
import ./player { Player, help_page, say }
import ./secret_journey
import ./wording

const help = help_page("""
  Your answers:
    B       "I was at the station that begins with B"
    12      "I was on train 12"
    hint    see a false itinerary that you could keep to
    undo    take back the last train of your real journey
  """)

pub fn play(edit player: Player, edit rng: Rng, take case: Case) -> Ending {
  truth = secret_journey.make(edit player, edit rng, case)
  var duel = Duel.new(case, truth)
  say("The Inspector takes down your statement.\n{narration.latest_statement(duel.inquiry)}")
  say(help)
  face_the_detective(edit player, rng, edit duel) catch inquiry.Refusal(refusal) {
    panic("the detective broke a rule: {refusal.message}")
  }
}

fn face_the_detective(edit player: Player, rng: Rng, edit duel: Duel) -> Ending {
  // Every move is the one that the detective chose from the public record.
  claim before Duel.record_answer(now, answer) {
    detective.next_move(now.inquiry) == :ask(answer.time)
  }

  claim before Duel.check(now, number) { detective.next_move(now.inquiry) == :check(number) }
  claim before Duel.accuse(now, cited) {
    detective.next_move(now.inquiry) == :accuse(cited)
      or (detective.next_move(now.inquiry) == :release and cited.is_empty())
  }

  // However often the player goes back, only an answer spends a question, and none is lost.
  claim before Duel.record_answer(_, answer) { last hear_answer returned heard and heard == answer }
  claim (old duel.inquiry.statements).is_prefix_of(duel.inquiry.statements)

  // The ending shows the journey that the duel goes by.
  claim if succeeds { result.truth == duel.truth }

  // The rules refuse none of them, and an alibi that could be broken at the end is broken.
  claim never fails inquiry.Refusal
  claim if succeeds {
    every cited: List<Int> {
      if result.inquiry.is_broken_by(cited) { result.verdict is :broken }
    }
  }

  loop {
    match detective.next_move(duel.inquiry) {
      :ask(time) => {
        answer = hear_answer(edit player, rng, edit duel, time)
        duel.record_answer(answer)
        say(narration.latest_statement(duel.inquiry))
      }
      :check(number) => {
        finding = duel.check(number)
        say(
          "\"Constable, look into statement {number}.\"\n"
            + narration.constables_report(duel.inquiry, finding)
        )
      }
      :accuse(cited) => {
        say("The Inspector closes the timetable. \"It won't do, you know.\"")
        return duel.accuse(cited)
      }
      :release => {
        say("The Inspector leafs through the timetable once more, and sighs. \"You may go.\"")
        return duel.release()
      }
    }
  }
}

// The player may go back and change the real journey before answering.
fn hear_answer(edit player: Player, rng: Rng, edit duel: Duel, time: Minute) -> Whereabouts {
  claim if succeeds { result.time == time }
  claim identical(duel.inquiry, old duel.inquiry)

  loop {
    railway = duel.inquiry.case.setting.railway
    really = narration.place(railway, Whereabouts { time, place: duel.truth.place_at(time) })
    question = "\"Where were you at {clock.format(time)}?\"\n(Really, you were {really}.)"
    words = player.reply(question, help)
    match words {
      ["hint"] => say(hint.text(duel.inquiry, duel.truth, time))
      ["undo"] => secret_journey.think_back(edit player, rng, edit duel)
      ["notes"] => say(secret_journey.notes(:being_questioned, duel.inquiry, duel.truth))
      else => match wording.place(railway, words) {
        some(:train(train)) if railway.timetable.hop_under_way(train, time) is none => {
          say("Train {train} wasn't running at {clock.format(time)}. Try another answer.")
        }
        some(place) => return Whereabouts { time, place }
        none => say(help)
      }
    }
  }
}
