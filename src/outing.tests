import ./samples { ashby, barrow, calder, small_case, small_setting, trains }

test "a journey is complete once it takes in the crime and the arrest" {
  var outing = Outing.new(small_case())
  expect outing.departures().map(hop => hop.train) == [10, 12, 14]
  outing.ride(12, barrow)
  expect outing.station() == barrow and not outing.is_complete()
  outing.ride(16, calder)
  expect outing.is_complete() and outing.departures().is_empty()
}

test "a ride has to go from here to a later stop" {
  var outing = Outing.new(small_case())
  expect outing.ride(each(11, 16, 99), calder) fails :no_such_ride
  outing.ride(10, barrow)
  expect outing.ride(12, each(ashby, barrow)) fails :no_such_ride
}

test "a train that has gone, or leaves too soon to change, can't be caught" {
  var outing = Outing.new(Case.of(small_setting(change_at_barrow: 11)) else panic("it's a case"))
  outing.ride(12, barrow)
  expect outing.ride(10, calder) fails :gone(_)
  expect outing.ride(11, ashby) fails :too_tight(_)
}

test "a ride that misses the crime is refused" {
  var outing = Outing.new(small_case())
  expect outing.ride(10, calder) fails :dead_end
  expect outing.so_far.hops.is_empty()
}

test "undo takes back one train" {
  var outing = Outing.new(small_case())
  outing.undo()
  outing.ride(12, barrow)
  outing.ride(11, ashby)
  outing.undo()
  expect trains(outing.so_far) == [12]
}

type SmallNumber = Int where 0 <= it <= 6
type Step = ride(SmallNumber, Station) | undo

test "whatever was ridden, the journey can be completed" (steps: List<Step>, seed: u8) {
  var outing = Outing.new(small_case()), rng = random.new(seed)
  for step in steps {
    match step {
      :ride(train, station) => outing.ride(10 + train, station % 3) catch _ {}
      :undo => outing.undo()
    }
  }

  ridden = outing.so_far.hops
  outing.complete(edit rng)
  expect outing.is_complete() and outing.so_far.hops[..ridden.size] == ridden
}
