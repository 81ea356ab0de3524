// How the crime could have been done at each hour. It's given an Inquiry and nothing else, and uses
// no ports, so it knows only what's in the detective's notes.
import ./clock { Minute }
import ./inquiry { Inquiry }
import ./timetable { Journey }

// `lies` has the numbers of the answers that the journey doesn't fit, in order.
pub data Theory { journey: Journey, lies: List<Int> }

// Returns the theory with the fewest lies, or none if the hour is ruled out.
pub fn simplest(inquiry: Inquiry, hour: Minute) -> Theory? uses nothing {
  inquiry.journeys_fitting([])
    .filter(journey => journey.place_at(hour) == :station(inquiry.case.setting.scene))
    .filter(journey => belies_the_unwitnessed(inquiry, journey))
    .map(journey => Theory { journey, lies: inquiry.answers_against(journey) })
    .min_by(theory => (theory.lies.size, theory.lies, theory.journey.train_count()))
}

// A true answer would have been confirmed. That's no proof for the magistrate, but a theory has to
// respect it.
fn belies_the_unwitnessed(inquiry: Inquiry, journey: Journey) -> Bool {
  inquiry.findings.all(finding => {
    inquiry.is_confirmation(finding)
      or not inquiry.statements[finding.checked - 1].fits(inquiry.case.setting, journey)
  })
}
