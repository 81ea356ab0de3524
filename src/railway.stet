// Invents a small railway: its stations, its lines and a day's trains.
import random { Rng }
import ./clock { Minute, day_ends, day_starts, half_hour }
import ./timetable { Hop, Station, Timetable, TrainNumber, station_count }

const trains_each_way = 5

// Station 0's name begins with A, and so on, so that one letter names it on a map or in a command.
// A name of more than eight letters wouldn't fit in the printed timetable.
const names_by_initial: List<Text> = [
  "Ashby Aldwick Amberly Arnside Axford",
  "Barrow Bexhall Brindle Burnage Bywater",
  "Calder Carnby Chilham Colwick Cromley",
  "Dalby Denholm Dunmow Durley Drayton",
  "Eastry Edgecot Elmsea Embley Eversby",
  "Farleigh Fenwick Flixby Foxton Frome",
]

// Each route spells out a line's stations by their initials.
data Layout { routes: Text, map: Text }

const layouts: List<Layout> = [
  Layout {
    routes: "ABC CDE EFA",
    map: """
      A---B---C
       \\     /
        F   D
         \\ /
          E
      """,
  },
  Layout {
    routes: "ABCF ADEF BE",
    map: """
      A---B---C
      |   |   |
      D---E---F
      """,
  },
  Layout {
    routes: "ACEF DCBA DE",
    map: """
      A   D
      |\\ /|
      | C |
      |/ \\|
      B   E---F
      """,
  },
]

// The trains that run one way along a line.
pub data Service { stations: List<Station>, trains: List<TrainNumber> }
pub data Line { outward: Service, back: Service }
pub data Railway { names: List<Text>, map: Text, lines: List<Line>, timetable: Timetable }

pub fn Railway.name(self, station: Station) -> Str { @names[station] }

pub fn generate(edit rng: Rng) -> Railway {
  layout = pick(edit rng, layouts)
  var lines = List<Line>(), hops = List<Hop>()
  for route in layout.routes.words() {
    stations = route.bytes.map(initial => Station(Int(initial - 'A')))
    hop_minutes = List.filled_by(stations.size - 1, _ => rng.between(11, 24))
    first_train = 10 * (lines.size + 1)
    line = Line {
      outward: numbered(stations, first_train),
      back: numbered(stations.reversed(), first_train + 1),
    }

    hops.append(schedule(edit rng, line.outward, hop_minutes))
    hops.append(schedule(edit rng, line.back, hop_minutes.reversed()))
    lines.push(line)
  }

  var change_minutes: [Minute; station_count] = [0; station_count]
  for edit minutes in change_minutes { minutes = rng.between(3, 12) }

  Railway {
    names: names_by_initial.map(names => pick(edit rng, names.words().map(name => Text(name)))),
    map: layout.map,
    lines,
    timetable: Timetable.new(change_minutes, hops),
  }
}

pub fn pick<T: Copy>(edit rng: Rng, choices: [T]) -> T {
  rng.choice(choices) else panic("there's always something to pick")
}

// Even numbers run outward, and odd numbers back.
fn numbered(stations: [Station], first: TrainNumber) -> Service {
  Service { stations, trains: List.filled_by(trains_each_way, at => TrainNumber(first + 2 * at)) }
}

// Spreads the trains over the day, each in a slot of its own. None calls on the hour or the half
// hour, when it would be unclear whether a passenger was "at the station" or "on the train".
fn schedule(edit rng: Rng, service: Service, hop_minutes: [Int]) -> List<Hop> {
  offsets = List.filled_by(service.stations.size, at => hop_minutes[..at].sum())
  slot = (day_ends - day_starts - hop_minutes.sum()) / trains_each_way
  var hops = List<Hop>()
  for at, train in service.trains {
    departures = List
      .filled_by(slot * 2 / 3, delay => day_starts + at * slot + slot / 6 + delay)
      .filter(departs => offsets.all(offset => (departs + offset) % half_hour != 0))
    departs = pick(edit rng, departures)
    for stop in 1..service.stations.size {
      hops.push(Hop {
        train,
        from: service.stations[stop - 1],
        to: service.stations[stop],
        departs: departs + offsets[stop - 1],
        arrives: departs + offsets[stop],
      })
    }
  }

  hops
}
