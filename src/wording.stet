// Reads stations, trains and places from what the player types.
import ./railway { Railway }
import ./timetable { Place, Station, TrainNumber }

const fillers: List<Text> = ["i", "was", "at", "in", "on", "aboard", "the", "take", "train", "to"]

// Any start of a station's name will do, since each has its own initial.
fn station(railway: Railway, word: Str) -> Station? {
  Station(try railway.names.find_where(name => name.lower_ascii().starts_with(word)))
}

fn train(word: Str) -> TrainNumber? { TrainNumber.of(try word.to_int()) }

// Reads "barrow", "b", "12" or "i was on train 12".
pub fn place(railway: Railway, words: [Text]) -> Place? {
  [word] = words.filter(word => not fillers.has(word)) else return none
  if train(word) is some(number) { :train(number) } else { :station(try station(railway, word)) }
}

// Reads "12 b" or "take train 12 to barrow".
pub fn ride(railway: Railway, words: [Text]) -> (TrainNumber, Station)? {
  [number, destination] = words.filter(word => not fillers.has(word)) else return none
  (try train(number), try station(railway, destination))
}
