import ./mystery { Setting }
import ./railway { Railway }
import ./samples { ashby, at, barrow, calder, small_case, small_setting }
import ./timetable { Hop, Timetable }

test "a case has no fair journey if every lie is over by the time of the sighting" {
  // The only crime is to wait at Barrow for train 12, which reaches Calder before 11:30.
  timetable = Timetable.new([5; 6], [
    Hop { train: 10, from: ashby, to: barrow, departs: at("10:40"), arrives: at("10:55") },
    Hop { train: 10, from: barrow, to: calder, departs: at("10:55"), arrives: at("11:10") },
    Hop { train: 12, from: barrow, to: calder, departs: at("11:05"), arrives: at("11:20") },
  ])
  setting = Setting { ..small_setting(), railway: Railway { ..small_setting().railway, timetable } }
  expect find_journey(random.new(1), Case.of(setting) else panic("it's a case")) is none
  expect find_journey(random.new(1), small_case()) is not none
}
