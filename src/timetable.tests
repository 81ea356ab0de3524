const first_leg = Hop { train: 1, from: 0, to: 1, departs: 600, arrives: 620 }

// Returns whether station 2 can be reached by `first_leg` and then this train from station 1, where
// changing takes five minutes.
fn connects(train: TrainNumber, departs: Minute) -> Bool {
  second_leg = Hop { train, from: 1, to: 2, departs, arrives: 700 }
  timetable = Timetable.new([0, 5, 0, 0, 0, 0], [second_leg, first_leg])
  timetable.journeys_from(0).any(journey => journey.place_at(700) == :station(2))
}

test "changing trains takes the station's minutes, and no more" {
  expect not connects(train: 2, departs: each(610, 620, 624))
  expect connects(train: 2, departs: each(625, 690))
}

test "staying aboard takes no time" { expect connects(train: 1, departs: 620) }

test "with no train to catch, the only journey is to stay" {
  expect Timetable.new([0; 6], []).journeys_from(3) == [Journey { start: 3 }]
  expect Timetable.new([0; 6], [first_leg]).journeys_from(3) == [Journey { start: 3 }]
}

test "a traveller is aboard between departure and arrival" {
  journey = Journey { start: 0, hops: [first_leg] }
  expect journey.place_at(each(0, 600)) == :station(0)
  expect journey.place_at(each(601, 619)) == :train(1)
  expect journey.place_at(each(620, 1439)) == :station(1)
}

test "a hop that's given twice makes no second journey" {
  expect Timetable.new([0; 6], [first_leg, first_leg]).journeys_from(0).size == 2
}

test "each journey is listed once" {
  back = Hop { train: 2, from: 1, to: 0, departs: 630, arrives: 650 }
  again = Hop { train: 3, from: 0, to: 1, departs: 660, arrives: 680 }
  journeys = Timetable.new([5; 6], [again, first_leg, back]).journeys_from(0)
  expect journeys.map(journey => journey.hops.map(hop => hop.train).sum()) == [0, 1, 3, 3, 6]
  expect Set.of(journeys).size == 5
}
