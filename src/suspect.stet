// The computer as the suspect.
import random { Rng }
import ./clock { Minute }
import ./cover { cover_story, statements_left_out }
import ./fairness
import ./inquiry { Inquiry, Statement, Whereabouts }
import ./mystery { Case, Setting, crime_hours }
import ./railway { pick }
import ./timetable { Journey }

// Weighing more journeys than this makes for smaller lies, and a harder game.
const journeys_weighed = 10

// Picks an hour for the crime, and a fair journey that takes few lies to cover.
pub fn plan_journey(edit rng: Rng, case: Case) -> Journey {
  proved require fairness.has_fair_journey(case)

  claim fairness.is_fair(case, result)

  guilty = case.guilty_journeys()
  hours = crime_hours.filter(hour => guilty.any(trip => case.setting.is_at_scene(trip, hour)))
  hour = pick(edit rng, hours)
  in_time = guilty.filter(trip => case.setting.is_at_scene(trip, hour))

  // Each of these can be rehearsed as the real journey.
  prove every trip in in_time { case.setting.is_possible_and_guilty(trip) }
  weighed = rng.sample(in_time, journeys_weighed).map(truth => fairness.rehearse(case, truth))
  if weighed.filter(plan => plan.is_fair).min_by(plan => plan.lie_count) is some(best) {
    return best.truth
  }

  // Rarely, none of those weighed is fair. Any other will do, whatever its hour.
  fairness.find_journey(rng, case) else panic("the case has a fair journey")
}

// Whether one timetabled journey fits all of the statements.
spec fn hang_together(setting: Setting, statements: [Statement]) -> Bool {
  any story: Journey {
    setting.is_possible(story) and every statement in statements { statement.fits(setting, story) }
  }
}

pub fn answer(inquiry: Inquiry, truth: Journey, time: Minute) -> Whereabouts {
  claim result.time == time and result.place == cover_story(inquiry, truth).place_at(time)

  // No answer contradicts the earlier ones, or the denial.
  claim if hang_together(inquiry.case.setting, inquiry.statements) {
    hang_together(inquiry.case.setting, inquiry.statements + [:answer(result)])
  }

  story = cover_story(inquiry, truth)
  said = Whereabouts { time, place: story.place_at(time) }

  // A journey that fits the denial is innocent, so the cover story leaves out no more than it does.
  prove if hang_together(inquiry.case.setting, inquiry.statements) {
    every statement in inquiry.statements + [:answer(said)] {
      statement.fits(inquiry.case.setting, story)
    }
  } by {
    prove inquiry.statements[0] == :denial
    prove every other: Journey {
      if every statement in inquiry.statements { statement.fits(inquiry.case.setting, other) } {
        statements_left_out(inquiry, other) == 0
      }
    }
  }

  said
}
