import ./samples { ashby, barrow, calder, case_with, hop, small_case }

test "a case has no fair journey if every lie is over by the time of the sighting" {
  // The only crime is to wait at Barrow for train 12, which reaches Calder before 11:30.
  case = case_with(change_minutes: 5, hops: [
    hop(10, ashby, barrow, "10:40"),
    hop(10, barrow, calder, "10:55"),
    hop(12, barrow, calder, "11:05"),
  ])
  expect find_journey(random.new(1), case) is none
  expect find_journey(random.new(1), small_case()) is not none
}
