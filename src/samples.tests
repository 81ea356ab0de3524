// A case small enough to work out by hand.
//
// The suspect goes from Ashby to Calder, and the crime is at Barrow, where a change takes ten
// minutes.
//
//   Train      10     12     14     16    |  Train     11
//   Ashby   10:40  11:40  12:40           |  Barrow  12:05
//   Barrow  10:55  11:55  12:55  14:10    |  Ashby   12:20
//   Calder  11:10  12:10  13:10  14:25    |
import ./clock { Minute }
import ./duel { Duel }
import ./inquiry { Inquiry, Whereabouts }
import ./mystery { Case, Setting }
import ./railway { Railway }
import ./timetable { Hop, Journey, Place, Station, Timetable, TrainNumber }

pub const ashby: Station = 0
pub const barrow: Station = 1
pub const calder: Station = 2
pub const dalby: Station = 3

pub fn at(time: Str) -> Minute { clock.parse(time) else panic("a test's time is valid") }

// A hop takes a quarter of an hour, unless its test says otherwise.
pub fn hop(
  train: TrainNumber,
  from: Station,
  to: Station,
  departs: Str,
  minutes: Minute = 15,
) -> Hop {
  Hop { train, from, to, departs: at(departs), arrives: at(departs) + minutes }
}

fn setting_on(timetable: Timetable) -> Setting {
  railway = Railway {
    names: ["Ashby", "Barrow", "Calder", "Dalby", "Elmsea", "Frome"],
    map: "A---B---C",
    lines: [],
    timetable,
  }

  Setting { railway, crime: "A hat was stolen at", scene: barrow, home: ashby, arrested_at: calder }
}

pub fn small_setting(change_at_barrow: Minute = 10) -> Setting {
  hops = [
    hop(10, ashby, barrow, "10:40"),
    hop(10, barrow, calder, "10:55"),
    hop(12, ashby, barrow, "11:40"),
    hop(12, barrow, calder, "11:55"),
    hop(11, barrow, ashby, "12:05"),
    hop(14, ashby, barrow, "12:40"),
    hop(14, barrow, calder, "12:55"),
    hop(16, barrow, calder, "14:10"),
  ]
  setting_on(Timetable.new([5, change_at_barrow, 5, 5, 5, 5], hops))
}

pub fn small_case(change_at_barrow: Minute = 10) -> Case {
  Case.of(small_setting(change_at_barrow)) else panic("the sample is a case")
}

// The small case's crime, with other trains. A change takes the same minutes at every station.
pub fn case_with(change_minutes: Minute, hops: [Hop]) -> Case {
  Case.of(setting_on(Timetable.new([change_minutes; 6], hops)))
    else panic("a test's trains allow both the crime and an alibi")
}

// The train of each hop.
pub fn trains(journey: Journey) -> List<Int> { journey.hops.map(hop => Int(hop.train)) }

pub fn seen(time: Str, place: Place) -> Whereabouts { Whereabouts { time: at(time), place } }

// An inquiry into the small case, in which these answers are statements 2, 3 and so on.
pub fn inquiry_with(answers: [Whereabouts]) -> Inquiry {
  var record = Inquiry.new(small_case())
  for answer in answers { record.record_answer(answer) }
  record
}

// The journey in the small case that takes these trains.
pub fn journey_by(taken: [Int]) -> Journey {
  small_case().journeys.first_where(journey => trains(journey) == taken)
    else panic("the sample has this journey")
}

pub fn duel_after(taken: [Int]) -> Duel { Duel.new(small_case(), journey_by(taken)) }
