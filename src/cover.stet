// The story that covers for a real journey. The computer suspect answers from it, and the hint and
// the ending show it.
import ./clock { Minute }
import ./inquiry { Inquiry, question_times }
import ./timetable { Journey }

// The false itinerary that best keeps to what the suspect has said, then to what's been verified,
// and then to the truth. It changes when a finding rules it out and another would still do.
pub fn cover_story(inquiry: Inquiry, truth: Journey) -> Journey {
  claim inquiry.case.setting.is_possible(result) and not inquiry.case.setting.is_guilty(result)
  claim every other: Journey {
    if inquiry.case.setting.is_possible(other) and not inquiry.case.setting.is_guilty(other) {
      statements_left_out(inquiry, result) <= statements_left_out(inquiry, other)
        and if statements_left_out(inquiry, result) == statements_left_out(inquiry, other) {
          findings_left_out(inquiry, result) <= findings_left_out(inquiry, other)
        }
    }
  }

  setting = inquiry.case.setting
  inquiry.case.innocent_journeys().min_by(
    story => (
      inquiry.statements.count(statement => not statement.fits(setting, story)),
      inquiry.findings.count(finding => not finding.fact.fits(story)),
      lies(story, truth).size,
    )
  ) else panic("every case has a false itinerary")
}

pub spec fn statements_left_out(inquiry: Inquiry, story: Journey) -> Int {
  inquiry.statements.count(statement => not statement.fits(inquiry.case.setting, story))
}

spec fn findings_left_out(inquiry: Inquiry, story: Journey) -> Int {
  inquiry.findings.count(finding => not finding.fact.fits(story))
}

// The questions that the story would answer falsely.
pub fn lies(story: Journey, truth: Journey) -> List<Minute> {
  claim every time: Minute {
    result.has(time)
      == (9 * 60 < time < 17 * 60
        and time % 30 == 0
        and story.place_at(time) != truth.place_at(time))
  }

  question_times().filter(time => story.place_at(time) != truth.place_at(time))
}
