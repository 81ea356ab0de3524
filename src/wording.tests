import ./samples { barrow, small_setting }

fn typed(line: Str) -> List<Text> { line.words().map(word => Text(word)) }

test "a place is a station or a train" {
  railway = small_setting().railway
  expect place(railway, typed(each("b", "bar", "i was at barrow"))) == :station(barrow)
  expect place(railway, typed(each("12", "on train 12"))) == :train(12)
  expect place(railway, typed(each("at", "z", "barrows", "0", "-1", "12 b"))) is none
}

test "a ride is a train and where to get off" {
  railway = small_setting().railway
  expect ride(railway, typed(each("12 b", "take the 12 to barrow"))) == (12, barrow)
  expect ride(railway, typed(each("12", "b 12", "12 z", "12 b c"))) is none
}
