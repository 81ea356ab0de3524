// The quickest way from one place to another. It goes by the timetable alone.
import ./clock { Minute }
import ./timetable { Hop, Journey, Station, Timetable }

// A route from aboard a train begins with the hop that the train is on.
pub type Origin = waiting(station: Station, from: Minute) | aboard(Hop)

fn Origin.station(self) -> Station {
  match self {
    :waiting(station, _) => station
    :aboard(hop) => hop.from
  }
}

fn Origin.can_begin(self, journey: Journey) -> Bool {
  match self {
    :waiting(_, time) => journey.hops.is_empty() or time <= journey.hops[0].departs
    :aboard(hop) => journey.hops.first() == hop
  }
}

// Whether someone at the origin could really make this journey, and be at the destination after it.
spec fn is_route(timetable: Timetable, origin: Origin, to: Station, journey: Journey) -> Bool {
  hops = journey.hops
  timetable.allows(journey) and journey.ends_at(to) and match origin {
    :waiting(station, time) =>
      journey.start == station and (hops.size == 0 or time <= hops[0].departs)
    :aboard(hop) => hops.size > 0 and hops[0] == hop
  }
}

pub fn quickest(timetable: Timetable, origin: Origin, destination: Station) -> Journey? {
  claim if result is some(shown) { is_route(timetable, origin, destination, shown) }
  claim every other: Journey {
    if is_route(timetable, origin, destination, other) {
      result is some(shown) and not other.beats(shown)
    }
  }

  journeys = timetable.journeys_from(origin.station()).filter(journey => origin.can_begin(journey))
  first_to_reach(journeys, destination)
}

// Of the journeys that end at the destination, returns the first to arrive, by the fewest trains.
pub fn first_to_reach(journeys: [Journey], destination: Station) -> Journey? {
  journeys
    .filter(journey => journey.last_station() == destination)
    .min_by(journey => (journey.arrival(), journey.train_count()))
}
