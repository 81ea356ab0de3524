import ./samples { ashby, at, barrow, calder, small_setting }

fn typed(line: Str) -> List<Text> { line.words().map(word => Text(word)) }

test "a part is any start of its name" {
  expect role(typed(each("s", "suspect", "the suspect"))) == :suspect
  expect role(typed(each("det", "the detective"))) == :detective
  expect role(typed(each("the", "suspects", "a suspect", "suspect detective"))) is none
}

test "a place is a station or a train" {
  railway = small_setting().railway
  expect place(railway, typed(each("b", "bar", "i was at barrow"))) == :station(barrow)
  expect place(railway, typed(each("12", "on train 12"))) == :train(12)
  expect place(railway, typed(each("at", "z", "barrows", "0", "-1", "12 b"))) is none
}

test "a ride is a train and where to get off" {
  railway = small_setting().railway
  expect ride(railway, typed(each("12 b", "take the 12 to barrow"))) == (12, barrow)
  expect ride(railway, typed(each("12", "b 12", "12 z", "12 b c"))) is none
}

test "a route is from a station, on an hour or a half hour, to another" {
  railway = small_setting().railway
  (when, time) = each(("9", "09:00"), ("12.30", "12:30"), ("1630", "16:30"))
  expect route_ends(railway, typed("{each("a", "ashby")} {when} cal"))
    == (:waiting(ashby, at(time)), calder)
}

test "a route from a running train may go to any station" {
  railway = small_setting().railway
  hop = railway.timetable.hop_under_way(12, at("12:00")) else panic("it's running")
  expect route_ends(railway, typed("12 12 b")) == (:aboard(hop), barrow)
}

test "what isn't a route" {
  wrong_words =
    each("", "a 12", "a 12 b c", "a 12 to b", "at a 12 b", "z 12 b", "a 12 z", "a 12 12")
  expect route_ends(small_setting().railway, typed(wrong_words)) is none
}

test "a route is refused at a wrong time, from a train that isn't running, or to where it starts" {
  line = each("a 8:30 b", "a 17 b", "a 12:15 b", "12 11:50 c", "12 13 c", "99 12 c", "b 12 barrow")
  expect route_ends(small_setting().railway, typed(line)) is none
}

// A reply may be refused, since it's asked for again, but it mustn't be read as something else.
// These make up sentences whose meaning is known, and name each station in every way.
fn any_name() -> Text {
  each("a", "ash", "ashby", "b", "barrow", "c", "d", "e", "frome")
}

fn station_named(name: Str) -> Station { Station(Int(name[0] - 'a')) }

test "someone who says that they were at a station is taken at their word" {
  name = any_name()
  said = typed("{each("", "i was")} {each("", "at", "in")} {name}")
  expect place(small_setting().railway, said) == :station(station_named(name))
}

test "someone who says which train they were on is taken at their word" {
  train = each("12", "the 12", "train 12", "the 12 train")
  said = typed("{each("", "i was")} {each("", "on", "in", "aboard")} {train}")
  expect place(small_setting().railway, said) == :train(12)
}

test "someone who says that they were travelling isn't put at a station" {
  name = any_name()
  travel = each(
    "on {name} train",
    "in the {name} train",
    "aboard {name}",
    "train {name}",
    "to {name}",
    "on the train to {name}",
    "in the train at {name}",
    "on the train from {name}",
    "take the train to {name}",
  )
  expect place(small_setting().railway, typed("{each("", "i was")} {travel}")) is none
}

test "a ride ends only where the player asked to go" {
  railway = small_setting().railway
  name = any_name()
  boarding = "{each("", "take", "i take")} {each("12", "the 12", "train 12", "the 12 train")}"
  expect ride(railway, typed("{boarding} {each("", "to")} {name}")) == (12, station_named(name))
  expect ride(railway, typed("{boarding} {each("at", "in", "from")} {name}")) is none
}

test "statements are named by their numbers, however they're padded" {
  said = "{each("", "statement", "statements")} 1 {each("", "and", "and statement")} 2"
  expect statement_numerals(typed(said)) == [:number(1), :number(2)]
}

test "a number that no statement could have is still a number" {
  expect statement_numerals(["0", "-1"]) == [:number(0), :number(-1)]
  expect statement_numerals([each("99999999999999999999", "-99999999999999999999")]) == [:too_large]
}

test "any other word leaves no statement named" {
  other = each("or", "two", "2.", "2nd", "#2", "1-2", "-", "99999999999999999999x")
  expect statement_numerals(typed(each(other, "1 {other} 2", "99999999999999999999 {other}"))) == []
}
