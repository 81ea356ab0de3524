// What the trains make possible. Every other rule of the game rests on `Timetable.allows`.
import ./clock { Minute, day_starts }

pub const station_count = 6

pub type Station = Int where 0 <= it < station_count
pub type TrainNumber = Int where it > 0
pub type Place = station(Station) | train(TrainNumber)

// A train's run from one station to the next.
pub data Hop { train: TrainNumber, from: Station, to: Station, departs: Minute, arrives: Minute }
  where departs < arrives

// A day's travel. Between hops, the traveller waits at the station.
pub data Journey { start: Station, hops: List<Hop> = [] }

pub type Timetable {
  pub readonly change_minutes: [Minute; station_count],
  pub readonly hops: List<Hop>,
}
  claim every later in 0..@hops.size {
    every earlier in 0..later { @hops[earlier].departs <= @hops[later].departs }
  }
  // A hop that was there twice would have every journey that takes it counted twice.
  claim @hops.all_distinct(hop => hop)

pub fn Timetable.new(change_minutes: [Minute; station_count], hops: [Hop]) -> Timetable {
  claim result.change_minutes == change_minutes
  claim every hop: Hop { result.hops.has(hop) == hops.has(hop) }

  sorted = Set.of(hops).keys().sorted_by(hop => hop.departs)
  proof permutation_distinct(Set.of(hops).keys(), sorted, hop => hop)
  Timetable { change_minutes, hops: sorted }
}

pub fn Timetable.hops_under_way(self, time: Minute) -> List<Hop> {
  @hops.filter(hop => hop.departs < time < hop.arrives)
}

// The stretch that this train is on, if it's running.
pub fn Timetable.hop_under_way(self, train: TrainNumber, time: Minute) -> Hop? {
  claim if result is some(hop) {
    @hops.has(hop) and hop.train == train and hop.departs < time < hop.arrives
  }

  claim every hop in @hops {
    if hop.train == train and hop.departs < time < hop.arrives { result is not none }
  }

  @hops_under_way(time).first_where(hop => hop.train == train)
}

// Whether a traveller could really make this journey. It's worded apart from the code below.
pub spec fn Timetable.allows(self, journey: Journey) -> Bool {
  hops = journey.hops
  (every hop in hops { @hops.has(hop) })
    and (hops.size == 0 or hops[0].from == journey.start)
    and every at in 1..hops.size {
      hops[at].from == hops[at - 1].to
        and hops[at].departs - hops[at - 1].arrives
          >= if hops[at].train == hops[at - 1].train { 0 } else { @change_minutes[hops[at].from] }
    }
}

// Whether someone who has made `journey` so far is in time for `next`. Staying aboard is free.
pub fn Timetable.can_catch(self, journey: Journey, next: Hop) -> Bool {
  last = journey.hops.last() else return next.from == journey.start
  change = if next.train == last.train { 0 } else { @change_minutes[last.to] }
  next.from == last.to and last.arrives + change <= next.departs
}

// Returns every journey from `start`, including the one that stays there all day. Their number
// grows exponentially with the trains, and is some thousands for a railway of this game's size.
pub fn Timetable.journeys_from(self, start: Station) -> List<Journey> {
  claim every journey in result { journey.start == start and @allows(journey) }
  claim every journey: Journey {
    if journey.start == start and @allows(journey) { result.has(journey) }
  }

  claim result.all_distinct(journey => journey)

  var journeys: List<Journey> = [Journey { start }]
  for at, hop in @hops {
    invariant every journey in journeys { journey.start == start and @allows(journey) }
    invariant @lists_all(journeys, start, at)
    invariant journeys.all_distinct(journey => journey)
    invariant every journey in journeys { journey.ends_among(@hops[..at]) }

    longer = journeys.filter(journey => @can_catch(journey, hop)).map(journey => journey.then(hop))
    prove every journey: Journey {
      if journey.start == start and @allows(journey) and journey.ends_among(@hops[..at + 1]) {
        journeys.has(journey) or longer.has(journey)
      }
    } by {
      if not journey.ends_among(@hops[..at]) {
        @extends_an_earlier_journey(journey, at)
        prove journeys.has(journey.before_last())
      }
    }

    // The longer journeys all end with this hop, and none of the earlier ones does.
    prove longer.all_distinct(journey => journey)
    prove not @hops[..at].has(hop)
    prove every journey in longer { not journey.ends_among(@hops[..at]) }
    journeys.append(longer)
  }

  journeys
}

fn Journey.then(self, hop: Hop) -> Journey { Journey { start: @start, hops: @hops + [hop] } }

spec fn Journey.ends_among(self, hops: [Hop]) -> Bool {
  @hops.size == 0 or hops.has(@hops[@hops.size - 1])
}

spec fn Journey.before_last(self) -> Journey {
  Journey { start: @start, hops: @hops[..max(@hops.size - 1, 0)] }
}

spec fn Timetable.lists_all(self, journeys: [Journey], start: Station, hop_count: Int) -> Bool {
  0 <= hop_count <= @hops.size and every journey: Journey {
    if journey.start == start and @allows(journey) and journey.ends_among(@hops[..hop_count]) {
      journeys.has(journey)
    }
  }
}

// The hops are in order of departure, so all of a journey but its last hop comes earlier in the
// list.
proof fn Timetable.extends_an_earlier_journey(self, journey: Journey, at: Int) {
  require 0 <= at < @hops.size and @allows(journey) and journey.hops.last() == @hops[at]

  claim @allows(journey.before_last()) and journey.before_last().ends_among(@hops[..at])
  claim @can_catch(journey.before_last(), @hops[at])
  claim journey.hops == journey.before_last().hops + [@hops[at]]
}

pub fn Journey.last_station(self) -> Station { @hops.last()?.to else @start }

pub fn Journey.arrival(self) -> Minute {
  claim result == if @hops.size == 0 { 9 * 60 } else { @hops[@hops.size - 1].arrives }

  @hops.last()?.arrives else day_starts
}

// Staying aboard through a station is one train.
pub fn Journey.train_count(self) -> Int { @hops.chunks_by(hop => hop.train).size }

pub spec fn Journey.ends_at(self, station: Station) -> Bool {
  station == if @hops.size == 0 { @start } else { @hops[@hops.size - 1].to }
}

// Whether this journey arrives sooner than the other, or as soon by fewer trains.
pub spec fn Journey.beats(self, other: Journey) -> Bool {
  @arrival() < other.arrival()
    or (@arrival() == other.arrival() and @train_count() < other.train_count())
}

// In the minute that a train calls, its passengers count as being at that station.
pub fn Journey.place_at(self, time: Minute) -> Place {
  hop = @hops.last_where(hop => hop.departs < time) else return :station(@start)
  if time < hop.arrives { :train(hop.train) } else { :station(hop.to) }
}

// `place_at` puts a traveller on each train while it runs, and on the platform in between.
pub proof fn place_follows_the_timetable(timetable: Timetable, journey: Journey, time: Minute) {
  require timetable.allows(journey)

  claim if journey.hops.size == 0 or time <= journey.hops[0].departs {
    journey.place_at(time) == :station(journey.start)
  }

  claim every hop in journey.hops {
    if hop.departs < time < hop.arrives { journey.place_at(time) == :train(hop.train) }
  }

  claim every at, hop in journey.hops {
    if hop.arrives <= time
        and (at + 1 == journey.hops.size or time <= journey.hops[at + 1].departs) {
      journey.place_at(time) == :station(hop.to)
    }
  }

  prove every later in 0..journey.hops.size {
    every earlier in 0..later { journey.hops[earlier].arrives <= journey.hops[later].departs }
  }
}
