// The computer as the suspect.
import random { Rng }
import ./clock { Minute }
import ./cover { cover_story, lies, statements_left_out }
import ./duel { Duel }
import ./inquiry { Inquiry, Statement, Whereabouts }
import ./mystery { Case, Setting, crime_hours }
import ./railway { pick }
import ./timetable { Journey }

// Weighing more journeys than this makes for smaller lies, and a harder game.
const journeys_weighed = 10

// Whether the suspect could have made this journey, and one question and one check would then win.
pub spec fn is_fair(case: Case, truth: Journey) -> Bool {
  case.setting.could_be_real(truth)
    and has_weak_point(case, truth, cover_story(Inquiry.new(case), truth))
}

// Whether the story lies about a time that can be asked about, and no innocent journey connects
// that lie with where the constable would find the suspect half an hour later.
spec fn has_weak_point(case: Case, truth: Journey, story: Journey) -> Bool {
  opaque

  any time: Minute {
    9 * 60 < time < 17 * 60
      and time % 30 == 0
      and story.place_at(time) != truth.place_at(time)
      and not connects(case, story, truth, time)
  }
}

spec fn connects(case: Case, story: Journey, truth: Journey, time: Minute) -> Bool {
  opaque

  any journey: Journey {
    case.setting.is_possible(journey)
      and not case.setting.is_guilty(journey)
      and journey.place_at(time) == story.place_at(time)
      and journey.place_at(Minute(time + 30)) == truth.place_at(Minute(time + 30))
  }
}

pub spec fn can_be_fair(case: Case) -> Bool {
  any truth: Journey { is_fair(case, truth) }
}

// Draws a case, and draws again only if no journey would be fair. Both parts get their case here.
pub fn draw_fair_case(edit rng: Rng) -> Case {
  claim can_be_fair(result)

  loop {
    case = mystery.generate(edit rng)
    if fair_journey(rng, case) is not none { return case }
  }
}

// Picks an hour for the crime, and a real journey that takes few lies to cover, and whose cover a
// single well-chosen check would break.
pub fn plan_journey(edit rng: Rng, case: Case) -> Journey {
  proved require can_be_fair(case)

  claim is_fair(case, result)

  guilty = case.guilty_journeys()
  scene = case.setting.scene
  hours = crime_hours.filter(hour => guilty.any(trip => trip.place_at(hour) == :station(scene)))
  hour = pick(edit rng, hours)
  in_time = guilty.filter(trip => trip.place_at(hour) == :station(scene))

  // Each of these can be rehearsed as the real journey.
  prove every trip in in_time { case.setting.could_be_real(trip) }
  fresh = Inquiry.new(case)
  best = rng.sample(in_time, journeys_weighed).min_by(truth => {
    story = cover_story(fresh, truth)
    (not can_be_caught(case, truth, story), lies(story, truth).size)
  }) else panic("the hour was picked from these journeys")

  if is_catchable(case, best) { return best }

  // Rarely, none of those weighed is fair. Any other will do, whatever its hour.
  fair_journey(rng, case) else panic("the case has a fair journey")
}

// Journeys that are listed together are alike, so a random order finds a fair one much sooner. It's
// drawn from a copy, so that looking changes nothing else in the game.
fn fair_journey(rng: Rng, case: Case) -> Journey? {
  claim (result is not none) == can_be_fair(case)
  claim if result is some(truth) { is_fair(case, truth) }

  var guilty = case.guilty_journeys(), draws = copy rng
  draws.shuffle(edit guilty)

  // Shuffling loses no journey, so the search misses none.
  prove every truth: Journey { guilty.has(truth) == case.setting.could_be_real(truth) }
  guilty.first_where(truth => is_catchable(case, truth))
}

fn is_catchable(case: Case, truth: Journey) -> Bool {
  proved require case.setting.could_be_real(truth)

  claim result == is_fair(case, truth)

  can_be_caught(case, truth, cover_story(Inquiry.new(case), truth))
}

// Whether one timetabled journey fits all of the statements.
spec fn hang_together(setting: Setting, statements: [Statement]) -> Bool {
  any story: Journey {
    setting.is_possible(story) and every statement in statements { statement.fits(setting, story) }
  }
}

pub fn answer(inquiry: Inquiry, truth: Journey, time: Minute) -> Whereabouts {
  claim result.time == time and result.place == cover_story(inquiry, truth).place_at(time)

  // No answer contradicts the earlier ones, or the denial.
  claim if hang_together(inquiry.case.setting, inquiry.statements) {
    hang_together(inquiry.case.setting, inquiry.statements + [:answer(result)])
  }

  story = cover_story(inquiry, truth)
  said = Whereabouts { time, place: story.place_at(time) }

  // A journey that fits the denial is innocent, so the cover story leaves out no more than it does.
  prove if hang_together(inquiry.case.setting, inquiry.statements) {
    every statement in inquiry.statements + [:answer(said)] {
      statement.fits(inquiry.case.setting, story)
    }
  } by {
    prove inquiry.statements[0] == :denial
    prove every other: Journey {
      if every statement in inquiry.statements { statement.fits(inquiry.case.setting, other) } {
        statements_left_out(inquiry, other) == 0
      }
    }
  }

  said
}

fn can_be_caught(case: Case, truth: Journey, story: Journey) -> Bool {
  proved require case.setting.could_be_real(truth)

  claim result == has_weak_point(case, truth, story)

  times = lies(story, truth)

  // A weak point can only be one of these lies.
  prove has_weak_point(case, truth, story)
    == any time in times { not connects(case, story, truth, time) }
  times.any(time => is_caught_at(case, truth, story, time))
}

// Plays out asking about this time first, `check 2` and `accuse 1 2`.
fn is_caught_at(case: Case, truth: Journey, story: Journey, time: Minute) -> Bool {
  proved require case.setting.could_be_real(truth)
  proved require 9 * 60 < time < 17 * 60 and story.place_at(time) != truth.place_at(time)

  claim result == not connects(case, story, truth, time)

  var rehearsal = Duel.new(case, truth)
  {
    rehearsal.record_answer(Whereabouts { time, place: story.place_at(time) })
    _ = rehearsal.check(2)
    rehearsal.accuse([1, 2]).verdict is :broken
  } catch _ {
    panic("a new duel has a question and a check to spend")
  }
}
