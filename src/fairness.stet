// A real journey is fair if the detective can win against it with one question and one check. The
// spec functions define that, and `rehearse` works it out by playing those moves.
import random { Rng }
import ./clock { Minute }
import ./cover { cover_story, lies }
import ./duel { Duel }
import ./inquiry { Inquiry, Whereabouts }
import ./mystery { Case }
import ./timetable { Journey }

// Whether the suspect could have made this journey, and its cover story lies about a time that can
// be asked about, and no innocent journey connects that lie with where the constable would find the
// suspect half an hour later.
pub spec fn is_fair(case: Case, truth: Journey) -> Bool {
  opaque

  story = cover_story(Inquiry.new(case), truth)
  case.setting.is_possible_and_guilty(truth) and any time: Minute {
    9 * 60 < time < 17 * 60
      and time % 30 == 0
      and story.place_at(time) != truth.place_at(time)
      and not connects(case, story, truth, time)
  }
}

spec fn connects(case: Case, story: Journey, truth: Journey, time: Minute) -> Bool {
  opaque

  any journey: Journey {
    case.setting.is_possible(journey)
      and not case.setting.is_guilty(journey)
      and journey.place_at(time) == story.place_at(time)
      and journey.place_at(Minute(time + 30)) == truth.place_at(Minute(time + 30))
  }
}

pub spec fn has_fair_journey(case: Case) -> Bool {
  any truth: Journey { is_fair(case, truth) }
}

// How a game would go with this real journey. Its cover story lies about `lie_count` times of day.
pub data Rehearsal { truth: Journey, lie_count: Int, is_fair: Bool }

pub fn rehearse(case: Case, truth: Journey) -> Rehearsal {
  proved require case.setting.is_possible_and_guilty(truth)

  claim result.truth == truth and result.is_fair == is_fair(case, truth)

  story = cover_story(Inquiry.new(case), truth)
  times = lies(story, truth)

  // Only a question that draws one of these lies can win.
  prove is_fair(case, truth) == any time in times { not connects(case, story, truth, time) }
  Rehearsal {
    truth,
    lie_count: times.size,
    is_fair: times.any(time => detective_wins_at(case, truth, story, time)),
  }
}

// Plays out asking about this time first, `check 2` and `accuse 1 2`.
fn detective_wins_at(case: Case, truth: Journey, story: Journey, time: Minute) -> Bool {
  proved require case.setting.is_possible_and_guilty(truth)
  proved require 9 * 60 < time < 17 * 60 and story.place_at(time) != truth.place_at(time)

  claim result == not connects(case, story, truth, time)

  var duel = Duel.new(case, truth)
  {
    duel.record_answer(Whereabouts { time, place: story.place_at(time) })
    _ = duel.check(2)
    duel.accuse([1, 2]).verdict is :broken
  } catch _ {
    panic("a new duel has a question and a check to spend")
  }
}

// Returns a fair journey, if the case has one. Journeys that are listed together are alike, so a
// random order finds one much sooner. It's drawn from a copy, so that looking changes nothing else
// in the game.
pub fn find_journey(rng: Rng, case: Case) -> Journey? {
  claim (result is not none) == has_fair_journey(case)
  claim if result is some(truth) { is_fair(case, truth) }

  var guilty = case.guilty_journeys(), draws = copy rng
  draws.shuffle(edit guilty)

  // Shuffling loses no journey, so the search misses none.
  prove every truth: Journey {
    guilty.has(truth) == case.setting.is_possible_and_guilty(truth)
  }

  guilty.first_where(truth => rehearse(case, truth).is_fair)
}
