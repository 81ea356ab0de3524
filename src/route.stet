// The quickest way from one place to another. It goes by the timetable alone.
import ./clock { Minute }
import ./timetable { Hop, Journey, Station, Timetable }

// A route from aboard a train begins with the hop that the train is on.
pub type Origin = waiting(station: Station, from: Minute) | aboard(Hop)

fn Origin.station(self) -> Station {
  match self {
    :waiting(station, _) => station
    :aboard(hop) => hop.from
  }
}

fn Origin.can_begin(self, journey: Journey) -> Bool {
  match self {
    :waiting(_, time) => journey.hops.all(hop => time <= hop.departs)
    :aboard(hop) => journey.hops.first() == hop
  }
}

pub fn quickest(timetable: Timetable, origin: Origin, destination: Station) -> Journey? {
  journeys = timetable.journeys_from(origin.station()).filter(journey => origin.can_begin(journey))
  first_to_reach(journeys, destination)
}

// Of the journeys that end at the destination, returns the first to arrive, by the fewest trains.
pub fn first_to_reach(journeys: [Journey], destination: Station) -> Journey? {
  journeys
    .filter(journey => journey.last_station() == destination)
    .min_by(journey => (journey.arrival(), journey.train_count()))
}
