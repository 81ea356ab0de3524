// Why an alibi is broken. The clues are the cited answers and the verified facts.
import ./clock { Minute }
import ./inquiry { Inquiry, Whereabouts }
import ./mystery { Setting, crime_hours }
import ./route
import ./timetable { Journey, Station, Timetable }

pub type Reason =
  | two_places(answer: Whereabouts, fact: Whereabouts)
  | out_of_reach(Gap)
  | denied(hours: List<Minute>)

// No journey that keeps to the clues as far as `after` fits the next one, `missed`. It would have
// to reach `station` by `deadline`, and `quickest` is the one that gets there soonest, if any does.
pub data Gap {
  after: Whereabouts,
  missed: Whereabouts,
  station: Station,
  deadline: Minute,
  quickest: Journey?,
}

// Returns the first reason that applies. Citing these statements has to break the alibi.
pub fn reason(inquiry: Inquiry, cited: [Int]) -> Reason uses nothing {
  setting = inquiry.case.setting
  answers = cited_answers(inquiry, cited)
  facts = inquiry.verified_facts()
  if earliest_clash(answers, facts) is some((answer, fact)) { return :two_places(answer, fact) }

  clues = (answers + facts).sorted_by(clue => clue.time)
  if first_gap(setting, clues) is some(gap) { return :out_of_reach(gap) }

  journeys = inquiry.case.journeys.filter(journey => clues.all(clue => clue.fits(journey)))
  :denied(fewest_hours(setting.scene, journeys) else panic("no innocent journey fits the clues"))
}

fn cited_answers(inquiry: Inquiry, cited: [Int]) -> List<Whereabouts> {
  cited.filter_map(number => {
    if inquiry.statements[number - 1] is :answer(answer) { answer } else { none }
  })
}

fn earliest_clash(answers: [Whereabouts], facts: [Whereabouts]) -> (Whereabouts, Whereabouts)? {
  answer = try answers
    .filter(answer => facts.any(fact => clash(answer, fact)))
    .min_by(answer => answer.time)
  (answer, try facts.first_where(fact => clash(answer, fact)))
}

fn clash(one: Whereabouts, other: Whereabouts) -> Bool {
  one.time == other.time and one.place != other.place
}

// The clues are in order of time, and the first is being at home at 09:00, which can't be missed.
fn first_gap(setting: Setting, clues: [Whereabouts]) -> Gap? {
  timetable = setting.railway.timetable

  // The case's own journeys won't do, since they already keep to the last clue, the arrest.
  var journeys = timetable.journeys_from(setting.home)
  for at, clue in clues {
    if not journeys.any(journey => clue.fits(journey)) {
      (station, deadline) = rendezvous(timetable, clue)
      quickest = route.first_to_reach(journeys, station)
      return Gap { after: clues[at - 1], missed: clue, station, deadline, quickest }
    }

    journeys = journeys.filter(journey => clue.fits(journey))
  }

  none
}

// The station to reach in order to fit a clue, and by when.
fn rendezvous(timetable: Timetable, clue: Whereabouts) -> (Station, Minute) {
  match clue.place {
    :station(station) => (station, clue.time)
    :train(train) => {
      hop = timetable.hop_under_way(train, clue.time)
        else panic("only a train that's running can be named")
      (hop.from, hop.departs - timetable.change_minutes[hop.from])
    }
  }
}

// The fewest hours such that every journey is at the scene on one of them, and then the earliest.
fn fewest_hours(scene: Station, journeys: [Journey]) -> List<Minute>? {
  var choices: List<List<Minute>> = [[]]
  for hour in crime_hours { choices.append(choices.map(hours => hours + [hour])) }

  choices
    .filter(hours => {
      journeys.all(journey => hours.any(hour => journey.place_at(hour) == :station(scene)))
    })
    .min_by(hours => (hours.size, hours))
}
