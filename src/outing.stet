// The player's real journey while it's being made, a train at a time. It refuses any ride that
// would put the crime or the arrest out of reach, so the player can't get stranded.
import random { Rng }
import ./clock { Minute, day_starts }
import ./mystery { Case }
import ./timetable { Hop, Journey, Station, TrainNumber }

pub type RideRefusal = no_such_ride | gone(Hop) | too_tight(Hop) | dead_end

// `guilty` lists the journeys that the outing could turn out to be.
pub type Outing { pub readonly so_far: Journey, case: Case, guilty: List<Journey> }

pub fn Outing.new(case: Case) -> Outing {
  Outing { so_far: Journey { start: case.setting.home }, case, guilty: case.guilty_journeys() }
}

pub fn Outing.station(self) -> Station { @so_far.hops.last()?.to else @so_far.start }
pub fn Outing.time(self) -> Minute { @so_far.hops.last()?.arrives else day_starts }

// Whether the suspect could stay here for the rest of the day, with the crime done.
pub fn Outing.is_complete(self) -> Bool { @guilty.has(@so_far) }

fn Outing.completions(self, hops: [Hop]) -> List<Journey> {
  @guilty.filter(journey => journey.hops.first_items(hops.size) == hops)
}

// The trains that can be taken from here, earliest first.
pub fn Outing.departures(self) -> List<Hop> {
  next_hops = @completions(@so_far.hops).filter_map(journey => journey.hops.get(@so_far.hops.size))
  Set.of(next_hops).keys().sorted_by(hop => hop.departs)
}

// Takes the train from here, and gets off at `destination`.
pub fn Outing.ride(edit self, train: TrainNumber, destination: Station) {
  timetable = @case.setting.railway.timetable
  run = timetable.hops.filter(hop => hop.train == train)
  first = run.find_where(hop => hop.from == @station()) else fail RideRefusal.no_such_ride
  last = run.find_where(hop => hop.to == destination) else fail RideRefusal.no_such_ride
  if last < first { fail RideRefusal.no_such_ride }
  if run[first].departs < @time() { fail RideRefusal.gone(run[first]) }
  if not timetable.can_catch(@so_far, run[first]) { fail RideRefusal.too_tight(run[first]) }

  hops = @so_far.hops + run[first..last + 1]
  if @completions(hops).is_empty() { fail RideRefusal.dead_end }
  @so_far.hops = hops
}

// Takes back the last train, if there is one.
pub fn Outing.undo(edit self) {
  last = @so_far.hops.last() else return
  @so_far.hops.retain(hop => hop.train != last.train)
}

// Makes the rest of the journey, favouring a short one, since that's easier to lie about.
pub fn Outing.complete(edit self, edit rng: Rng) {
  @so_far = rng.sample(@completions(@so_far.hops), 10).min_by(journey => journey.hops.size)
    else panic("no ride is taken that leads to a dead end")
}
