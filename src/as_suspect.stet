// The game in which the player is the suspect: first the secret journey, and then the questions.
import random { Rng }
import ./clock { Minute, day_ends }
import ./detective
import ./duel { Duel, Ending }
import ./hint
import ./inquiry { Whereabouts }
import ./mystery { Case, Setting }
import ./narration
import ./outing { Demand, Outing, RideRefusal }
import ./player { Player, say }
import ./railway_text { itinerary }
import ./suspect
import ./timetable { Journey }
import ./wording

const journey_help = """
  Your commands:
    12 B    take train 12, and get off at the station that begins with B
    undo    take back the last train
    auto    have the rest of the journey made for you
    done    stay where you are until you're arrested
    notes, timetable, rules, help, quit
  Free at any time:
    route B 12:30 E   the quickest way to E, from B or from a train at 12:30
  """

const answer_help = """
  Your answers:
    B       "I was at the station that begins with B"
    12      "I was on train 12"
    hint    see a false itinerary that you could keep to
    undo    take back the last train of your real journey
    notes, timetable, rules, help, quit
  Free at any time:
    route B 12:30 E   the quickest way to E, from B or from a train at 12:30
  """

pub fn play(edit player: Player, edit rng: Rng, take case: Case) -> Ending {
  say("First, your secret journey. You have to {errand(case.setting)}.")
  say(journey_help)
  truth = make_journey(edit player, edit rng, Outing.new(case), narration.briefing(case.setting))
  say(real_journey(case.setting, truth))
  var duel = Duel.new(case, truth)
  say("The Inspector takes down your statement.\n{narration.latest_statement(duel.inquiry)}")
  say(answer_help)
  face_the_detective(edit player, rng, edit duel) catch inquiry.Refusal(refusal) {
    panic("the detective broke a rule: {refusal.message}")
  }
}

fn errand(setting: Setting) -> Text {
  "be at {setting.railway.name(setting.scene)} at {narration.crime_hours_listed()}, and at "
    + "{setting.railway.name(setting.arrested_at)} by {clock.format(day_ends)}"
}

fn real_journey(setting: Setting, journey: Journey) -> Text {
  "Your real journey, which the Inspector can't see:\n{itinerary(setting.railway, journey)}"
}

// `notes` is what that command prints above the journey so far.
fn make_journey(edit player: Player, edit rng: Rng, take outing: Outing, notes: Str) -> Journey {
  claim if succeeds { (old outing.inquiry).could_be_real(result) }

  setting = outing.inquiry.case.setting
  loop {
    words = player.reply(journey_prompt(setting, outing))
    match words {
      ["done"] => {
        demand = outing.stay_refusal() else return outing.so_far
        say(stay_refused(setting, demand))
      }
      ["auto"] => outing.complete(edit rng)
      ["undo"] if outing.so_far.hops.is_empty() => say("There's no train to take back.")
      ["undo"] => outing.undo()
      ["notes"] => say("{notes}\n\n{real_journey(setting, outing.so_far)}")
      else => match wording.ride(setting.railway, words) {
        some((train, destination)) => outing.ride(train, destination) catch refusal {
          say(ride_refused(setting, refusal))
        }
        none => say(journey_help)
      }
    }

    if outing.is_complete() and (words == ["auto"] or outing.departures().is_empty()) {
      return outing.so_far
    }
  }
}

// Takes back the last train, and has the player finish the real journey again from there.
fn think_back(edit player: Player, rng: Rng, edit duel: Duel) {
  claim identical(duel.inquiry, old duel.inquiry)

  // The duel goes by the journey that was made last.
  claim if succeeds { last make_journey returned made and duel.truth == made }

  say("The Inspector waits while you think back.")
  var outing = Outing.reopen(duel.inquiry, duel.truth)
  outing.undo()

  // `auto` draws from a copy, or making the same journey again could change a later `auto`.
  var draws = copy rng
  journey = make_journey(edit player, edit draws, outing, narration.notebook(duel.inquiry))
  duel.revise_journey(journey)
  say(real_journey(duel.inquiry.case.setting, duel.truth))
}

fn journey_prompt(setting: Setting, outing: Outing) -> Text {
  railway = setting.railway
  var rows: List<Text> = [
    "It's {clock.format(outing.time())}, and you're at {railway.name(outing.station())}.",
  ]
  departures = outing.departures()
  for hop in departures.first_items(5) {
    stops = railway.timetable.hops
      .filter(later => later.train == hop.train and later.departs >= hop.departs)
      .map(later => "{railway.name(later.to)} {clock.format(later.arrives)}")
    rows.push("  train {hop.train} leaves at {clock.format(hop.departs)} for {stops.join(", ")}")
  }

  if departures.size > 5 { rows.push("  and there are later trains in the timetable") }
  rows.push(
    if outing.is_complete() { "Another train, or done?" } else { "Which train, and where to?" }
  )
  rows.join("\n")
}

fn ride_refused(setting: Setting, refusal: RideRefusal) -> Text {
  match refusal {
    :no_such_ride => "That train doesn't run from here to there."
    :gone(hop) => "That train left at {clock.format(hop.departs)}."
    :too_tight(hop) =>
      "You can't catch it. It leaves at {clock.format(hop.departs)}, and a change here "
        + "takes {setting.railway.timetable.change_minutes[hop.from]} minutes."
    :dead_end(:errand) => "After that, you couldn't {errand(setting)}."
    :dead_end(:sighting(fact)) =>
      "{you_were_seen(setting, fact)}, so that ride leaves no way to finish."
    :dead_end(:lie(number)) =>
      "After that, statement {number} would be true, but it found no witness."
  }
}

fn stay_refused(setting: Setting, demand: Demand) -> Text {
  match demand {
    :errand => "Not yet. You have to {errand(setting)}."
    :sighting(fact) => "Not yet. {you_were_seen(setting, fact)}."
    :lie(number) => "Not yet. Statement {number} would be true, but it found no witness."
  }
}

fn you_were_seen(setting: Setting, fact: Whereabouts) -> Text {
  "You were seen {narration.brief_place(setting.railway, fact.place)} at {clock.format(fact.time)}"
}

fn face_the_detective(edit player: Player, rng: Rng, edit duel: Duel) -> Ending {
  // Every move is the one that the detective chose from the public record.
  claim before Duel.record_answer(now, answer) {
    detective.next_move(now.inquiry) == :ask(answer.time)
  }

  claim before Duel.check(now, number) { detective.next_move(now.inquiry) == :check(number) }
  claim before Duel.accuse(now, cited) {
    detective.next_move(now.inquiry) == :accuse(cited)
      or (detective.next_move(now.inquiry) == :release and cited.is_empty())
  }

  // However often the player goes back, only an answer spends a question, and none is lost.
  claim before Duel.record_answer(_, answer) { last hear_answer returned heard and heard == answer }
  claim (old duel.inquiry.statements).is_prefix_of(duel.inquiry.statements)

  // The ending shows the journey that the duel goes by.
  claim if succeeds { result.truth == duel.truth }

  // The rules refuse none of them, and an alibi that could be broken at the end is broken.
  claim never fails inquiry.Refusal
  claim if succeeds {
    every cited: List<Int> {
      if result.inquiry.is_broken_by(cited) { result.verdict is :broken }
    }
  }

  loop {
    match detective.next_move(duel.inquiry) {
      :ask(time) => {
        answer = hear_answer(edit player, rng, edit duel, time)
        duel.record_answer(answer)
        say(narration.latest_statement(duel.inquiry))
      }
      :check(number) => {
        finding = duel.check(number)
        say(
          "\"Constable, look into statement {number}.\"\n"
            + narration.constables_report(duel.inquiry, finding)
        )
      }
      :accuse(cited) => {
        say("The Inspector closes the timetable. \"It won't do, you know.\"")
        return duel.accuse(cited)
      }
      :release => {
        say("The Inspector leafs through the timetable once more, and sighs. \"You may go.\"")
        return duel.release()
      }
    }
  }
}

// The player may go back and change the real journey before answering.
fn hear_answer(edit player: Player, rng: Rng, edit duel: Duel, time: Minute) -> Whereabouts {
  claim if succeeds { result.time == time }
  claim identical(duel.inquiry, old duel.inquiry)

  setting = duel.inquiry.case.setting
  running = setting.railway.timetable.hops_under_way(time).map(hop => hop.train).sorted()
  loop {
    really =
      narration.place(setting.railway, Whereabouts { time, place: duel.truth.place_at(time) })
    words =
      player.reply("\"Where were you at {clock.format(time)}?\"\n(Really, you were {really}.)")
    match words {
      ["hint"] => say(hint.text(duel.inquiry, duel.truth, time))
      ["undo"] => think_back(edit player, rng, edit duel)
      ["notes"] => say("{narration.notebook(duel.inquiry)}\n\n{real_journey(setting, duel.truth)}")
      else => match wording.place(setting.railway, words) {
        some(:train(train)) if not running.has(train) => {
          say("Train {train} wasn't running at {clock.format(time)}. Try another answer.")
        }
        some(place) => return Whereabouts { time, place }
        none => say(answer_help)
      }
    }
  }
}
