import ./samples { ashby, at, barrow, calder, small_setting, trains }

fn trains_to(destination: Station, origin: Origin, change_at_barrow: Minute = 10) -> List<Int>? {
  timetable = small_setting(change_at_barrow).railway.timetable
  trains(try quickest(timetable, origin, destination))
}

fn aboard(train: Int, time: Str) -> Origin {
  hop = small_setting().railway.timetable.hop_under_way(train, at(time))
  :aboard(hop else panic("the train is running"))
}

test "a route takes the first train that hasn't gone, with no time for a change" {
  expect trains_to(calder, :waiting(ashby, at("09:00"))) == [10, 10]
  expect trains_to(calder, :waiting(ashby, at("11:00"))) == [12, 12]
  expect trains_to(ashby, :waiting(barrow, at("12:00"))) == [11]
}

test "there's no route once the last train has gone, or where none runs" {
  expect trains_to(calder, :waiting(ashby, at("13:00"))) is none
  expect trains_to(ashby, :waiting(calder, at("09:00"))) is none
}

test "a route from a train stays aboard for nothing, and changes in the usual minutes" {
  expect trains_to(calder, aboard(12, "11:50")) == [12, 12]
  expect trains_to(ashby, aboard(12, "11:50"), change_at_barrow: 10) == [12, 11]
  expect trains_to(ashby, aboard(12, "11:50"), change_at_barrow: 11) is none
}

test "a passenger can't get off at the station that the train has left" {
  expect trains_to(barrow, aboard(12, "12:00")) is none
}

test "between routes that arrive together, it's the fewest trains and not the fewest stops" {
  timetable = Timetable.new([5; 6], [
    Hop { train: 1, from: 0, to: 2, departs: 550, arrives: 560 },
    Hop { train: 2, from: 0, to: 1, departs: 600, arrives: 610 },
    Hop { train: 2, from: 1, to: 2, departs: 610, arrives: 620 },
    Hop { train: 2, from: 2, to: 3, departs: 620, arrives: 630 },
  ])
  expect quickest(timetable, :waiting(0, 540), 3).map(trains) == [2, 2, 2]
}
