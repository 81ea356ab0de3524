// The prompt at which the player makes the suspect's real journey, before the questions or when
// thinking back. What a journey has to keep to is in outing.stet.
import random { Rng }
import ./clock { day_ends }
import ./duel { Duel }
import ./inquiry { Inquiry, Whereabouts }
import ./mystery { Case, Setting }
import ./narration
import ./outing { Demand, Outing, RideRefusal }
import ./player { Player, help_page, say }
import ./railway_text { itinerary }
import ./timetable { Journey }
import ./wording

const help = help_page("""
  Your commands:
    12 B    take train 12, and get off at the station that begins with B
    undo    take back the last train
    auto    have the rest of the journey made for you
    done    stay where you are until you're arrested
  """)

pub type Stage = setting_out | being_questioned

pub fn make(edit player: Player, edit rng: Rng, case: Case) -> Journey {
  claim if succeeds { case.setting.is_possible_and_guilty(result) }

  say("First, your secret journey. You have to {errand(case.setting)}.")
  say(help)
  journey = finish(edit player, edit rng, Outing.new(case), :setting_out)
  say(real_journey(case.setting, journey))
  journey
}

// Takes back the last train, and has the player finish the real journey again from there.
pub fn think_back(edit player: Player, rng: Rng, edit duel: Duel) {
  claim identical(duel.inquiry, old duel.inquiry)

  // The duel goes by the journey that was made last.
  claim if succeeds { last finish returned made and duel.truth == made }

  say("The Inspector waits while you think back.")
  var outing = Outing.reopen(duel.inquiry, duel.truth)
  outing.undo()

  // `auto` draws from a copy, or making the same journey again could change a later `auto`.
  var draws = copy rng
  duel.revise_journey(finish(edit player, edit draws, outing, :being_questioned))
  say(real_journey(duel.inquiry.case.setting, duel.truth))
}

// Takes the player's commands until the journey is made.
fn finish(edit player: Player, edit rng: Rng, take outing: Outing, stage: Stage) -> Journey {
  claim if succeeds { (old outing.inquiry).could_be_real(result) }

  setting = outing.inquiry.case.setting
  loop {
    words = player.reply(prompt(setting, outing), help)
    match words {
      ["done"] => {
        demand = outing.stay_refusal() else return outing.so_far
        say(stay_refused(setting, demand))
      }
      ["auto"] => {
        outing.complete(edit rng)
        return outing.so_far
      }
      ["undo"] if outing.so_far.hops.is_empty() => say("There's no train to take back.")
      ["undo"] => outing.undo()
      ["notes"] => say(notes(stage, outing.inquiry, outing.so_far))
      else => match wording.ride(setting.railway, words) {
        some((train, destination)) => outing.ride(train, destination) catch refusal {
          say(ride_refused(setting, refusal))
        }
        none => say(help)
      }
    }

    // With no further train to take, there's no need to wait for `done`.
    if outing.is_complete() and outing.departures().is_empty() { return outing.so_far }
  }
}

// What `notes` shows the suspect, at this prompt or at a question.
pub fn notes(stage: Stage, inquiry: Inquiry, journey: Journey) -> Text {
  known = match stage {
    :setting_out => narration.briefing(inquiry.case.setting)
    :being_questioned => narration.notebook(inquiry)
  }

  "{known}\n\n{real_journey(inquiry.case.setting, journey)}"
}

fn real_journey(setting: Setting, journey: Journey) -> Text {
  "Your real journey, which the Inspector can't see:\n{itinerary(setting.railway, journey)}"
}

fn errand(setting: Setting) -> Text {
  "be at {setting.railway.name(setting.scene)} at {narration.crime_hours_listed()}, and at "
    + "{setting.railway.name(setting.arrested_at)} by {clock.format(day_ends)}"
}

fn prompt(setting: Setting, outing: Outing) -> Text {
  railway = setting.railway
  var rows: List<Text> = [
    "It's {clock.format(outing.time())}, and you're at {railway.name(outing.station())}.",
  ]
  departures = outing.departures()
  for hop in departures.first_items(5) {
    stops = railway.timetable.hops
      .filter(later => later.train == hop.train and later.departs >= hop.departs)
      .map(later => "{railway.name(later.to)} {clock.format(later.arrives)}")
    rows.push("  train {hop.train} leaves at {clock.format(hop.departs)} for {stops.join(", ")}")
  }

  if departures.size > 5 { rows.push("  and there are later trains in the timetable") }
  rows.push(
    if outing.is_complete() { "Another train, or done?" } else { "Which train, and where to?" }
  )
  rows.join("\n")
}

fn ride_refused(setting: Setting, refusal: RideRefusal) -> Text {
  match refusal {
    :no_such_ride => "That train doesn't run from here to there."
    :gone(hop) => "That train left at {clock.format(hop.departs)}."
    :too_tight(hop) =>
      "You can't catch it. It leaves at {clock.format(hop.departs)}, and a change here "
        + "takes {setting.railway.timetable.change_minutes[hop.from]} minutes."
    :dead_end(:errand) => "After that, you couldn't {errand(setting)}."
    :dead_end(:sighting(fact)) =>
      "{you_were_seen(setting, fact)}, so that ride leaves no way to finish."
    :dead_end(:lie(number)) =>
      "After that, statement {number} would be true, but it found no witness."
  }
}

fn stay_refused(setting: Setting, demand: Demand) -> Text {
  match demand {
    :errand => "Not yet. You have to {errand(setting)}."
    :sighting(fact) => "Not yet. {you_were_seen(setting, fact)}."
    :lie(number) => "Not yet. Statement {number} would be true, but it found no witness."
  }
}

fn you_were_seen(setting: Setting, fact: Whereabouts) -> Text {
  "You were seen {narration.brief_place(setting.railway, fact.place)} at {clock.format(fact.time)}"
}
