// The last scene: the verdict and its reason, and then both itineraries.
import ./clock
import ./cover { cover_story }
import ./detective
import ./duel { Ending }
import ./inquiry { Inquiry, Whereabouts }
import ./mystery { Case, Setting, crime_hours }
import ./narration { statements_listed }
import ./railway { Railway }
import ./railway_text { itinerary }
import ./sergeant
import ./timetable { Journey, Station, Timetable, station_count }

pub fn page(ending: Ending) -> Text {
  story = cover_story(ending.inquiry, ending.truth)
  verdict = match ending.verdict {
    :broken => "{prosecution(ending)}\n\n{summing_up(ending)}"
    :stands(rebuttal) => defence(ending, rebuttal, story)
  }

  [verdict, claimed(ending.inquiry, story), real(ending)].join("\n\n")
}

fn prosecution(ending: Ending) -> Text {
  inquiry = ending.inquiry
  var rows: List<Text> = ["THE ALIBI IS BROKEN. The detective wins.", ""]
  rows.push("No sequence of trains fits what the suspect said:")
  rows.append(ending.cited.sorted().map(number => narration.numbered_statement(inquiry, number)))
  rows.push("together with what was verified:")
  rows.append(narration.fact_lines(inquiry))
  if fatal_change(ending) is some(station) {
    railway = inquiry.case.setting.railway
    rows.push(
      "It could have been done, but for the {railway.timetable.change_minutes[station]} minutes "
        + "that it takes to change at {railway.name(station)}."
    )
  }

  rows.join("\n")
}

// A station where an instant change of trains would have saved the alibi.
fn fatal_change(ending: Ending) -> Station? {
  setting = ending.inquiry.case.setting
  cited = ending.cited.map(number => ending.inquiry.statement(number))
  for station in 0..station_count {
    hurried = with_instant_change(setting, station)
    if hurried.journeys.any(journey => ending.inquiry.fits(journey, cited)) { return station }
  }

  none
}

fn with_instant_change(setting: Setting, station: Station) -> Case {
  var minutes = setting.railway.timetable.change_minutes
  minutes[station] = 0
  timetable = Timetable.new(minutes, setting.railway.timetable.hops)
  Case.of(Setting { ..setting, railway: Railway { ..setting.railway, timetable } })
    else panic("a quicker change takes no journey away")
}

fn summing_up(ending: Ending) -> Text {
  "THE SUMMING-UP\n{sergeant.sum_up(ending.inquiry, ending.cited)}"
}

fn defence(ending: Ending, rebuttal: Journey, story: Journey) -> Text {
  inquiry = ending.inquiry
  var rows: List<Text> = ["THE ALIBI STANDS. The suspect wins.", ""]
  if ending.cited.is_empty() {
    rows.push("No accusation is made, and the suspect catches the evening train.")
  } else if inquiry.fits(story, ending.cited.map(number => inquiry.statement(number))) {
    rows.push("The suspect's story fits {statements_listed(ending.cited)} and every verified fact.")
  } else {
    rows.push(
      "The defence shows that this fits {statements_listed(ending.cited)} and every verified fact:"
    )
    rows.push(itinerary(inquiry.case.setting.railway, rebuttal))
  }

  if detective.breaking_citation(inquiry) is some(missed) {
    rows.push("Citing {statements_listed(missed)} would have broken the alibi.")
  }

  rows.join("\n")
}

fn claimed(inquiry: Inquiry, story: Journey) -> Text {
  setting = inquiry.case.setting
  var rows: List<Text> = ["THE SUSPECT'S STORY", itinerary(setting.railway, story)]
  left_out = inquiry.statements_against(story)
  if not left_out.is_empty() {
    rows.push(
      "No journey fits all that was said. This one leaves out {statements_listed(left_out)}."
    )
  }

  rows.join("\n")
}

fn real(ending: Ending) -> Text {
  setting = ending.inquiry.case.setting
  hour = crime_hours.first_where(hour => setting.is_at_scene(ending.truth, hour))
    else panic("the real journey takes in the crime")
  var rows: List<Text> = ["WHAT REALLY HAPPENED", itinerary(setting.railway, ending.truth)]
  rows.push("The clock at {setting.railway.name(setting.scene)} was striking {clock.format(hour)}.")
  for at, statement in ending.inquiry.statements {
    if statement is :answer(answer) and not answer.fits(ending.truth) {
      really = Whereabouts { time: answer.time, place: ending.truth.place_at(answer.time) }
      rows.push(
        "Statement {at + 1} was a lie: at {clock.format(really.time)} the suspect was "
          + "{narration.place(setting.railway, really)}."
      )
    }
  }

  rows.join("\n")
}
