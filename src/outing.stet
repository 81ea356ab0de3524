// The player's real journey while it's being made, a train at a time. It refuses any ride that
// would put the crime or the arrest out of reach, so the player can't get stranded.
import random { Rng }
import ./clock { Minute }
import ./mystery { Case }
import ./timetable { Hop, Journey, Station, TrainNumber }

pub type RideRefusal = no_such_ride | gone(Hop) | too_tight(Hop) | dead_end

// `guilty` lists the journeys that the outing could turn out to be.
pub type Outing { pub readonly so_far: Journey, pub readonly case: Case, guilty: List<Journey> }
  claim every journey: Journey { @guilty.has(journey) == @case.setting.could_be_real(journey) }
  // The player is never stranded.
  claim @so_far.start == @case.setting.home
  claim any journey in @guilty { @so_far.hops.is_prefix_of(journey.hops) }

pub fn Outing.new(case: Case) -> Outing {
  claim identical(result.case, case) and result.so_far.hops.is_empty()

  Outing { so_far: Journey { start: case.setting.home }, case, guilty: case.guilty_journeys() }
}

pub fn Outing.station(self) -> Station { @so_far.last_station() }
pub fn Outing.time(self) -> Minute { @so_far.arrival() }

// Whether the suspect could stay here for the rest of the day, with the crime done.
pub fn Outing.is_complete(self) -> Bool {
  claim result == @case.setting.could_be_real(@so_far)

  @guilty.has(@so_far)
}

fn Outing.completions(self, hops: [Hop]) -> List<Journey> {
  claim every journey: Journey {
    result.has(journey) == (@guilty.has(journey) and hops.is_prefix_of(journey.hops))
  }

  @guilty.filter(journey => journey.hops.first_items(hops.size) == hops)
}

// The trains that can be taken from here, earliest first.
pub fn Outing.departures(self) -> List<Hop> {
  claim every hop: Hop {
    result.has(hop) == any journey in @guilty { (@so_far.hops + [hop]).is_prefix_of(journey.hops) }
  }

  next_hops = @completions(@so_far.hops).filter_map(journey => journey.hops.get(@so_far.hops.size))
  Set.of(next_hops).keys().sorted_by(hop => hop.departs)
}

// Takes the train from here, and gets off at `destination`.
pub fn Outing.ride(edit self, train: TrainNumber, destination: Station) {
  claim identical(@case, old @case)
  claim if fails { @so_far == old @so_far }
  claim if succeeds {
    (old @so_far.hops).is_prefix_of(@so_far.hops)
      and @so_far.hops.size > old @so_far.hops.size
      and (every at in old @so_far.hops.size..@so_far.hops.size { @so_far.hops[at].train == train })
      and @station() == destination
  }

  timetable = @case.setting.railway.timetable
  run = timetable.hops.filter(hop => hop.train == train)
  first = run.find_where(hop => hop.from == @station()) else fail RideRefusal.no_such_ride
  last = run.find_where(hop => hop.to == destination) else fail RideRefusal.no_such_ride
  if last < first { fail RideRefusal.no_such_ride }
  if run[first].departs < @time() { fail RideRefusal.gone(run[first]) }
  if not timetable.can_catch(@so_far, run[first]) { fail RideRefusal.too_tight(run[first]) }

  hops = @so_far.hops + run[first..last + 1]
  if @completions(hops).is_empty() { fail RideRefusal.dead_end }
  @so_far.hops = hops
}

// Takes back the last train, if there is one.
pub fn Outing.undo(edit self) {
  claim identical(@case, old @case) and @so_far.hops.is_prefix_of(old @so_far.hops)
  claim if (old @so_far.hops).last() is some(last) {
    (every at in @so_far.hops.size..old @so_far.hops.size {
      (old @so_far.hops)[at].train == last.train
    }) and @so_far.hops.last()?.train != last.train
  }

  last = @so_far.hops.last() else return
  changed_after = @so_far.hops.find_last_where(hop => hop.train != last.train) else -1
  @so_far.hops.truncate(changed_after + 1)
}

// Makes the rest of the journey, favouring a short one, since that's easier to lie about.
pub fn Outing.complete(edit self, edit rng: Rng) {
  claim identical(@case, old @case)
  claim @is_complete() and (old @so_far.hops).is_prefix_of(@so_far.hops)

  @so_far = rng.sample(@completions(@so_far.hops), 10).min_by(journey => journey.hops.size)
    else panic("no ride is taken that leads to a dead end")
}
