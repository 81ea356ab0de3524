// What the Sergeant says. Nothing here is given the true journey, or can change the game.
import ./clock { Minute }
import ./inquiry { Inquiry }
import ./mystery { crime_hours }
import ./narration { brief_place, statements_listed }
import ./railway { Railway }
import ./railway_text { itinerary }
import ./route
import ./summing_up { Gap }
import ./theory { Theory }
import ./wording

const no_way = "No trains could get there that day."

// Answers the words that follow "route".
pub fn route_reply(railway: Railway, words: [Text]) -> Text uses nothing {
  (origin, destination) = wording.route_ends(railway, words)
    else return "Give a station or a running train, an hour or half hour, and another station, "
      + "as in: route B 12:30 E"

  journey = route.quickest(railway.timetable, origin, destination) else return no_way
  "The quickest way to {railway.name(destination)}:\n{itinerary(railway, journey)}"
}

pub fn theories(inquiry: Inquiry) -> Text uses nothing {
  rows = crime_hours.map(hour => "  {theory_line(hour, theory.simplest(inquiry, hour))}")
  "The Sergeant's theories\n{rows.join("\n")}"
}

// Answers the words that follow "theory".
pub fn theory_reply(inquiry: Inquiry, words: [Text]) -> Text uses nothing {
  hour = wording.crime_hour(words) else return "The crime was at {narration.crime_hours_listed()}."
  found = theory.simplest(inquiry, hour) else return theory_line(hour, none)
  "{theory_line(hour, found)}\n{itinerary(inquiry.case.setting.railway, found.journey)}"
}

fn theory_line(hour: Minute, simplest: Theory?) -> Text {
  found = simplest else return "{clock.format(hour)}: ruled out"
  needs = match found.lies {
    [] => "no answer need be a lie"
    [_] => "{statements_listed(found.lies)} would be a lie"
    else => "{statements_listed(found.lies)} would be lies"
  }

  "{clock.format(hour)}: {needs}"
}

// Says why citing these statements breaks the alibi.
pub fn sum_up(inquiry: Inquiry, cited: [Int]) -> Text uses nothing {
  setting = inquiry.case.setting
  railway = setting.railway
  match summing_up.reason(inquiry, cited) {
    :two_places(answer, fact) =>
      "The suspect can't have been both {brief_place(railway, answer.place)} and "
        + "{brief_place(railway, fact.place)} at {clock.format(answer.time)}."
    :out_of_reach(gap) => "{task(railway, gap)}\n{shortfall(railway, gap)}"
    :denied(hours) => "Every journey that fits the rest is at {railway.name(setting.scene)} at "
      + "{narration.listed(hours.map(clock.format), "or")}, which the suspect denied."
  }
}

fn task(railway: Railway, gap: Gap) -> Text {
  purpose = if gap.missed.place is :train(train) { ", to change to train {train}" } else { "" }
  "After being {brief_place(railway, gap.after.place)} at {clock.format(gap.after.time)}, the "
    + "suspect had to reach {railway.name(gap.station)} by {clock.format(gap.deadline)}{purpose}."
}

fn shortfall(railway: Railway, gap: Gap) -> Text {
  journey = gap.quickest else return no_way
  late = journey.arrival() - gap.deadline
  "The quickest way is {late.with_noun("minute", "minutes")} too late:\n{itinerary(railway, journey)}"
}
