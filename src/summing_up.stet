// Why an alibi is broken. The clues are the cited answers and the verified facts.
import ./clock { Minute }
import ./inquiry { Inquiry, Whereabouts }
import ./mystery { Case, Setting, crime_hours }
import ./route
import ./timetable { Journey, Station, Timetable }

pub type Reason =
  | two_places(answer: Whereabouts, fact: Whereabouts)
  | out_of_reach(Gap)
  | denied(hours: List<Minute>)

// No journey that keeps to the clues as far as `after` fits the next one, `missed`. It would have
// to reach `station` by `deadline`, and `quickest` is the one that gets there soonest, if any does.
pub data Gap {
  after: Whereabouts,
  missed: Whereabouts,
  station: Station,
  deadline: Minute,
  quickest: Journey?,
}

// Returns the first reason that applies. Citing these statements has to break the alibi.
pub fn reason(inquiry: Inquiry, cited: [Int]) -> Reason uses nothing {
  spec said = cited_answers(inquiry, cited)
  spec verified = inquiry.verified_facts()
  claim match result {
    :two_places(answer, fact) => is_earliest_clash(said, verified, answer, fact)
    :out_of_reach(gap) =>
      never_clash(said, verified) and is_first_gap(inquiry.case.setting, said + verified, gap)
    :denied(hours) => never_clash(said, verified)
      and (every clue in said + verified {
        is_in_reach(inquiry.case.setting, said + verified, clue)
      })
      and are_fewest_hours(inquiry.case.setting, said + verified, hours)
  }

  answers = cited_answers(inquiry, cited)
  facts = inquiry.verified_facts()
  if earliest_clash(answers, facts) is some((answer, fact)) { return :two_places(answer, fact) }
  if first_gap(inquiry.case.setting, answers + facts) is some(gap) { return :out_of_reach(gap) }
  :denied(denied_hours(inquiry.case, answers + facts))
}

fn cited_answers(inquiry: Inquiry, cited: [Int]) -> List<Whereabouts> {
  claim every answer: Whereabouts {
    result.has(answer) == any at, statement in inquiry.statements {
      cited.has(at + 1) and statement == :answer(answer)
    }
  }

  cited.filter_map(number => {
    if inquiry.statement(number) is :answer(answer) { answer } else { none }
  })
}

spec fn never_clash(answers: [Whereabouts], facts: [Whereabouts]) -> Bool {
  every answer in answers {
    every fact in facts { answer.time != fact.time or answer.place == fact.place }
  }
}

spec fn is_earliest_clash(
  answers: [Whereabouts],
  facts: [Whereabouts],
  answer: Whereabouts,
  fact: Whereabouts,
) -> Bool {
  answers.has(answer)
    and facts.has(fact)
    and answer.time == fact.time
    and answer.place != fact.place
    and every earlier in answers {
      if earlier.time < answer.time { never_clash([earlier], facts) }
    }
}

fn earliest_clash(answers: [Whereabouts], facts: [Whereabouts]) -> (Whereabouts, Whereabouts)? {
  claim match result {
    some((answer, fact)) => is_earliest_clash(answers, facts, answer, fact)
    none => never_clash(answers, facts)
  }

  answer = try answers
    .filter(answer => facts.any(fact => clash(answer, fact)))
    .min_by(answer => answer.time)
  (answer, try facts.first_where(fact => clash(answer, fact)))
}

fn clash(one: Whereabouts, other: Whereabouts) -> Bool {
  one.time == other.time and one.place != other.place
}

// Whether this is a timetabled journey from home that fits every clue before this time.
spec fn keeps_to(setting: Setting, clues: [Whereabouts], time: Minute, journey: Journey) -> Bool {
  setting.railway.timetable.allows(journey)
    and journey.start == setting.home
    and every clue in clues {
      if clue.time < time { journey.place_at(clue.time) == clue.place }
    }
}

spec fn is_in_reach(setting: Setting, clues: [Whereabouts], clue: Whereabouts) -> Bool {
  any journey: Journey {
    keeps_to(setting, clues, clue.time, journey) and journey.place_at(clue.time) == clue.place
  }
}

spec fn is_first_gap(setting: Setting, clues: [Whereabouts], gap: Gap) -> Bool {
  time = gap.missed.time
  clues.has(gap.missed)
    and not is_in_reach(setting, clues, gap.missed)
    and clues.has(gap.after)
    and gap.after.time < time
    and (every clue in clues {
      if clue.time < time {
        clue.time <= gap.after.time and is_in_reach(setting, clues, clue)
      }
    })
    and is_rendezvous(setting.railway.timetable, gap.missed, gap.station, gap.deadline)
    and (if gap.quickest is some(shown) {
      keeps_to(setting, clues, time, shown) and shown.ends_at(gap.station)
    })
    and every other: Journey {
      if keeps_to(setting, clues, time, other) and other.ends_at(gap.station) {
        gap.quickest is some(shown) and not other.beats(shown)
      }
    }
}

// The quickest way really is too late. A train on the game's railways takes under half an hour
// between stations, so it always left after the clue before.
pub proof fn quickest_is_late(setting: Setting, clues: [Whereabouts], gap: Gap) {
  require is_first_gap(setting, clues, gap)
  require every hop in setting.railway.timetable.hops {
    if hop.departs < gap.missed.time < hop.arrives { gap.after.time <= hop.departs }
  }

  claim if gap.quickest is some(shown) { shown.arrival() > gap.deadline }

  if gap.quickest is some(shown) and shown.arrival() <= gap.deadline {
    // Otherwise it would fit the clue, by waiting at the station or by changing to the train.
    timetable = setting.railway.timetable
    time = gap.missed.time

    // Each hop takes a minute or more, so a journey is short enough to have another added.
    prove every at in 0..shown.hops.size { shown.hops[at].departs >= at }
    prove every hop in timetable.hops {
      if hop.departs < time < hop.arrives
          and hop.from == gap.station
          and gap.deadline == hop.departs - timetable.change_minutes[hop.from] {
        longer = Journey { start: shown.start, hops: shown.hops + [hop] }
        keeps_to(setting, clues, time, longer) and longer.place_at(time) == :train(hop.train)
      }
    }
  }
}

fn first_gap(setting: Setting, clues: [Whereabouts]) -> Gap? {
  claim match result {
    some(gap) => is_first_gap(setting, clues, gap)
    none => every clue in clues { is_in_reach(setting, clues, clue) }
  }

  missed = try clues.filter(clue => not can_reach(setting, clues, clue)).min_by(clue => clue.time)
  after = clues.filter(clue => clue.time < missed.time).max_by(clue => clue.time)
    else panic("the first clue is being at home at 09:00, which can't be missed")
  (station, deadline) = rendezvous(setting.railway.timetable, missed)
  quickest = route.first_to_reach(journeys_until(setting, clues, missed.time), station)
  Gap { after, missed, station, deadline, quickest }
}

fn can_reach(setting: Setting, clues: [Whereabouts], clue: Whereabouts) -> Bool {
  claim result == is_in_reach(setting, clues, clue)

  journeys_until(setting, clues, clue.time).any(journey => clue.fits(journey))
}

// The journeys that keep to the clues before this time. The case's own list won't do, since all of
// those end in the arrest.
fn journeys_until(setting: Setting, clues: [Whereabouts], time: Minute) -> List<Journey> {
  claim every journey: Journey {
    result.has(journey) == keeps_to(setting, clues, time, journey)
  }

  setting.railway.timetable.journeys_from(setting.home)
    .filter(journey => clues.all(clue => clue.time >= time or clue.fits(journey)))
}

spec fn is_rendezvous(
  timetable: Timetable,
  clue: Whereabouts,
  station: Station,
  deadline: Minute,
) -> Bool {
  match clue.place {
    :station(seen_at) => station == seen_at and deadline == clue.time
    :train(train) => any hop in timetable.hops {
      hop.train == train
        and hop.departs < clue.time < hop.arrives
        and station == hop.from
        and deadline == hop.departs - timetable.change_minutes[station]
    }
  }
}

// The station to reach in order to fit a clue, and by when.
fn rendezvous(timetable: Timetable, clue: Whereabouts) -> (Station, Minute) {
  claim is_rendezvous(timetable, clue, result.0, result.1)

  match clue.place {
    :station(station) => (station, clue.time)
    :train(train) => {
      hop = timetable.hop_under_way(train, clue.time)
        else panic("only a train that's running can be named")
      (hop.from, hop.departs - timetable.change_minutes[hop.from])
    }
  }
}

// Whether every possible journey that fits the clues is at the scene on one of these hours.
spec fn is_always_at_scene(setting: Setting, clues: [Whereabouts], hours: [Minute]) -> Bool {
  every journey: Journey {
    if setting.is_possible(journey)
        and every clue in clues { journey.place_at(clue.time) == clue.place } {
      any hour in hours { journey.place_at(hour) == :station(setting.scene) }
    }
  }
}

spec fn are_fewest_hours(setting: Setting, clues: [Whereabouts], hours: [Minute]) -> Bool {
  choices_of_hours().has(hours)
    and is_always_at_scene(setting, clues, hours)
    and every other in choices_of_hours() {
      if is_always_at_scene(setting, clues, other) {
        hours.size < other.size or (hours.size == other.size and hours <= other)
      }
    }
}

fn denied_hours(case: Case, clues: [Whereabouts]) -> List<Minute> {
  claim are_fewest_hours(case.setting, clues, result)

  journeys = case.journeys.filter(journey => clues.all(clue => clue.fits(journey)))
  fewest_hours(case.setting, journeys) else panic("no innocent journey fits the clues")
}

spec fn all_at_scene(setting: Setting, journeys: [Journey], hours: [Minute]) -> Bool {
  every journey in journeys {
    any hour in hours { journey.place_at(hour) == :station(setting.scene) }
  }
}

// The fewest hours such that every journey is at the scene on one of them, and then the earliest.
fn fewest_hours(setting: Setting, journeys: [Journey]) -> List<Minute>? {
  claim if result is some(hours) {
    choices_of_hours().has(hours)
      and all_at_scene(setting, journeys, hours)
      and every other in choices_of_hours() {
        if all_at_scene(setting, journeys, other) {
          hours.size < other.size or (hours.size == other.size and hours <= other)
        }
      }
  }

  choices_of_hours()
    .filter(hours => journeys.all(journey => hours.any(hour => setting.is_at_scene(journey, hour))))
    .min_by(hours => (hours.size, hours))
}

// Every choice from the five hours, each in order of time.
fn choices_of_hours() -> List<List<Minute>> {
  claim result.size == 32 and result.all_distinct(hours => hours)
  claim every hours in result {
    every at, hour in hours { crime_hours.has(hour) and (at == 0 or hours[at - 1] < hour) }
  }

  var choices: List<List<Minute>> = [[]]
  for hour in crime_hours { choices.append(choices.map(hours => hours + [hour])) }
  choices
}
