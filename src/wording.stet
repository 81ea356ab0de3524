// Reads parts, stations, trains, places, routes, hours and statements from what the player types.
import ./clock { Minute, day_ends, day_starts, half_hour }
import ./duel { Role }
import ./mystery { crime_hours }
import ./railway { Railway }
import ./route { Origin }
import ./timetable { Place, Station, TrainNumber }

// The words that each kind of reply may be padded with. They aren't shared, since "on the train to
// Barrow" doesn't mean "at Barrow", and the "a" of "on a train" isn't a station's initial.
const around_a_role: List<Text> = ["the"]
const around_a_station: List<Text> = ["i", "was", "at", "in"]
const around_a_train: List<Text> = ["i", "was", "in", "on", "aboard", "the", "train"]
const around_a_ride: List<Text> = ["i", "take", "the", "train", "to"]
const around_statements: List<Text> = ["and", "statement", "statements"]

fn without(words: [Text], padding: [Text]) -> List<Text> {
  words.filter(word => not padding.has(word))
}

// Reads "suspect", "s" or "the suspect".
pub fn role(words: [Text]) -> Role? {
  [name] = without(words, around_a_role) else return none
  Role.all.first_where(part => part.name.starts_with(name))
}

// Any start of a station's name will do, since each has its own initial.
fn station(railway: Railway, word: Str) -> Station? {
  Station(try railway.names.find_where(name => name.lower_ascii().starts_with(word)))
}

fn train(word: Str) -> TrainNumber? { TrainNumber.of(try word.to_int()) }

// Reads "barrow", "b", "12" or "i was on train 12".
pub fn place(railway: Railway, words: [Text]) -> Place? {
  if without(words, around_a_train) is [word] and train(word) is some(number) {
    return :train(number)
  }

  [name] = without(words, around_a_station) else return none
  :station(try station(railway, name))
}

// Reads "12 b" or "take train 12 to barrow".
pub fn ride(railway: Railway, words: [Text]) -> (TrainNumber, Station)? {
  [number, destination] = without(words, around_a_ride) else return none
  (try train(number), try station(railway, destination))
}

// Reads "b 12:30 e", or "12 12:30 e" if train 12 is running then.
pub fn route_ends(railway: Railway, words: [Text]) -> (Origin, Station)? {
  [from, when, to] = words else return none
  time = try clock.parse(when)
  if not (day_starts <= time < day_ends) or time % half_hour != 0 { return none }
  destination = try station(railway, to)
  if train(from) is some(number) {
    return (:aboard(try railway.timetable.hop_under_way(number, time)), destination)
  }

  start = try station(railway, from)
  if start == destination { return none }
  (:waiting(start, time), destination)
}

// Reads "12:00", or another of the hours that the crime could have been on.
pub fn crime_hour(words: [Text]) -> Minute? {
  [word] = words else return none
  hour = try clock.parse(word)
  if crime_hours.has(hour) { hour } else { none }
}

// A whole number of any size, as the player typed it.
pub type Numeral = number(Int) | too_large

spec fn Numeral.is_read_from(self, word: Str) -> Bool {
  parsed_int(word) is some(value) and match self {
    :number(number) => number == value
    :too_large => not (Int.min_value() <= value <= Int.max_value())
  }
}

// Returns the numbers in "1 2" or "statements 1 and 2", or nothing if there's any other word.
pub fn statement_numerals(words: [Text]) -> List<Numeral> {
  claim every numeral in result {
    any word in words { numeral.is_read_from(word) }
  }

  var numerals = List<Numeral>()
  for word in without(words, around_statements) { numerals.push(whole_number(word) else return []) }
  numerals
}

fn whole_number(word: Str) -> Numeral? {
  claim (result is not none) == (parsed_int(word) is not none)
  claim if result is some(numeral) { numeral.is_read_from(word) }

  number = word.parse_int() catch reason {
    return if reason is :too_large { :too_large } else { none }
  }

  :number(number)
}
