import ./casebook
import ./samples {
  ashby, barrow, calder, case_with, dalby, duel_after, hop, journey_by, seen, small_case, trains,
}

test "a journey is complete once it takes in the crime and the arrest" {
  var outing = Outing.new(small_case())
  expect outing.departures().map(next => next.train) == [10, 12, 14]
  outing.ride(12, barrow)
  expect outing.station() == barrow and not outing.is_complete()
  outing.ride(16, calder)
  expect outing.is_complete() and outing.departures().is_empty()
}

test "a ride has to go from here to a later stop" {
  var outing = Outing.new(small_case())
  expect outing.ride(each(11, 16, 99), calder) fails :no_such_ride
  outing.ride(10, barrow)
  expect outing.ride(12, each(ashby, barrow)) fails :no_such_ride
}

test "a train that has gone, or leaves too soon to change, can't be caught" {
  var outing = Outing.new(small_case(change_at_barrow: 11))
  outing.ride(12, barrow)
  expect outing.ride(10, calder) fails :gone(_)
  expect outing.ride(11, ashby) fails :too_tight(_)
}

test "a ride that misses the crime is refused" {
  var outing = Outing.new(small_case())
  expect outing.ride(10, calder) fails :dead_end(:errand)
  expect outing.so_far.hops.is_empty()
}

test "undo takes back one train" {
  var outing = Outing.new(small_case())
  outing.undo()
  outing.ride(12, barrow)
  outing.ride(11, ashby)
  outing.undo()
  expect trains(outing.so_far) == [12]
}

test "undo keeps an earlier ride on the same train" {
  // Train 10 is left at Barrow, overtaken by train 12, and boarded again at Dalby.
  case = case_with(change_minutes: 1, hops: [
    hop(10, ashby, barrow, "10:40"),
    hop(10, barrow, dalby, "10:55", minutes: 45),
    hop(12, barrow, dalby, "11:05"),
    hop(10, dalby, calder, "11:40"),
  ])
  var outing = Outing.new(case)
  outing.ride(10, barrow)
  outing.ride(12, dalby)
  outing.ride(10, calder)
  outing.undo()
  expect trains(outing.so_far) == [10, 12]
}

test "any guilty journey can be made, a train at a time" {
  var rng = random.new(each(0..6))
  case = casebook.draw(edit rng)
  for journey in rng.sample(case.guilty_journeys(), 20) {
    var outing = Outing.new(case)
    for ride in journey.hops.chunks_by(taken => taken.train) {
      outing.ride(ride[0].train, ride[ride.size - 1].to)
    }

    expect outing.so_far == journey and outing.is_complete()
  }
}

type SmallNumber = Int where 0 <= it <= 6
type Step = ride(SmallNumber, Station) | undo

fn Outing.follow(edit self, steps: [Step]) {
  for step in steps {
    match step {
      :ride(train, station) => @ride(10 + train, station % 3) catch _ {}
      :undo => @undo()
    }
  }
}

test "whatever was ridden, the journey can be completed" (steps: List<Step>, seed: u8) {
  var outing = Outing.new(small_case()), rng = random.new(seed)
  outing.follow(steps)
  ridden = outing.so_far.hops
  outing.complete(edit rng)
  expect outing.is_complete() and outing.so_far.hops[..ridden.size] == ridden
}

// The journey that takes these trains, opened again after the constable has checked this answer.
fn reopened_after_check(taken: [Int], said: Whereabouts) -> Outing {
  var duel = duel_after(taken)
  duel.record_answer(said)
  _ = duel.check(2)
  Outing.reopen(duel.inquiry, journey_by(taken))
}

test "a reopened journey has to keep to a sighting, even when that train is taken back" {
  sighting = seen("13:00", :train(14))
  var outing = reopened_after_check([12, 14], sighting)
  outing.undo()
  expect outing.departures().map(next => next.train) == [11, 14]
  expect outing.ride(16, calder) fails :dead_end(:sighting(Whereabouts {
    time: 780,
    place: :train(14),
  }))

  expect outing.ride(12, calder) fails :dead_end(:errand)
  expect trains(outing.so_far) == [12] and outing.stay_refusal() == :errand
  outing.ride(14, calder)
  expect outing.is_complete()
}

test "a reopened journey can't make true an answer that found no witness" {
  // Going round by Ashby would fit the sighting, on train 14 at 13:00.
  var outing = reopened_after_check([12, 14], seen("12:30", :station(ashby)))
  outing.undo()
  expect outing.departures().map(next => next.train) == [14]
  expect outing.ride(11, ashby) fails :dead_end(:lie(2))
}

test "however a reopened journey is finished, the constable would report the same" (
  steps: List<Step>,
  real: u8,
  story: u8,
  question: u8,
  seed: u8,
) {
  case = small_case()
  (guilty, times) = (case.guilty_journeys(), inquiry.question_times())
  time = times[question % times.size]
  said = Whereabouts { time, place: case.journeys[story % case.journeys.size].place_at(time) }
  var outing = reopened_after_check(trains(guilty[real % guilty.size]), said)
  var rng = random.new(seed)
  outing.follow(steps)
  outing.complete(edit rng)
  expect reopened_after_check(trains(outing.so_far), said).inquiry.findings
    == outing.inquiry.findings
}
