// How the crime could have been done at each hour. It's given an Inquiry and nothing else, and uses
// no ports, so it knows only what's in the detective's notes.
import ./clock { Minute }
import ./inquiry { Inquiry }
import ./timetable { Journey }

// `lies` has the numbers of the answers that the journey doesn't fit, in order.
pub data Theory { journey: Journey, lies: List<Int> }

pub spec fn is_theory(inquiry: Inquiry, hour: Minute, journey: Journey) -> Bool {
  inquiry.is_explained_by(journey, [])
    and journey.place_at(hour) == :station(inquiry.case.setting.scene)
    and inquiry.unwitnessed_are_false_on(journey)
}

// Returns the theory with the fewest lies, or none if the hour is ruled out.
pub fn simplest(inquiry: Inquiry, hour: Minute) -> Theory? uses nothing {
  claim if result is some(shown) {
    is_theory(inquiry, hour, shown.journey) and shown.lies == inquiry.answers_against(shown.journey)
  }

  claim every other: Journey {
    if is_theory(inquiry, hour, other) {
      lies = inquiry.answers_against(other)
      result is some(shown)
        and shown.lies.size <= lies.size
        and (if shown.lies.size == lies.size { shown.lies <= lies })
        and if shown.lies == lies { shown.journey.train_count() <= other.train_count() }
    }
  }

  journey = try candidates(inquiry, hour).min_by(journey => {
    lies = inquiry.answers_against(journey)
    (lies.size, lies, journey.train_count())
  })

  Theory { journey, lies: inquiry.answers_against(journey) }
}

fn candidates(inquiry: Inquiry, hour: Minute) -> List<Journey> {
  claim every journey: Journey { result.has(journey) == is_theory(inquiry, hour, journey) }

  inquiry.case.journeys.filter(journey => {
    inquiry.case.setting.is_at_scene(journey, hour) and inquiry.agrees_with_reports(journey)
  })
}
