// The player's real journey while it's being made, a train at a time. It refuses any ride that
// would put the crime or the arrest out of reach, or make the constable wrong, so the player can't
// get stranded.
import random { Rng }
import ./clock { Minute }
import ./inquiry { Inquiry, Whereabouts }
import ./mystery { Case }
import ./timetable { Hop, Journey, Station, TrainNumber }

// What a real journey has to keep to.
pub type Demand =
  | errand  // the crime and the arrest
  | sighting(Whereabouts)
  | lie(Int)  // The statement with this number found no witness.

pub type RideRefusal = no_such_ride | gone(Hop) | too_tight(Hop) | dead_end(Demand)

// `guilty` lists the journeys that do the errand, whatever the constable has reported.
pub type Outing {
  pub readonly so_far: Journey,
  pub readonly inquiry: Inquiry,
  guilty: List<Journey>,
}
  claim every journey: Journey {
    @guilty.has(journey) == @inquiry.case.setting.is_possible_and_guilty(journey)
  }
  // The player is never stranded.
  claim @so_far.start == @inquiry.case.setting.home
  claim any journey in @guilty {
    @so_far.hops.is_prefix_of(journey.hops) and @inquiry.could_be_real(journey)
  }

pub fn Outing.new(case: Case) -> Outing {
  claim identical(result.inquiry, Inquiry.new(case)) and result.so_far.hops.is_empty()

  Outing {
    so_far: Journey { start: case.setting.home },
    inquiry: Inquiry.new(case),
    guilty: case.guilty_journeys(),
  }
}

// Opens a finished journey again, once the questions have begun.
pub fn Outing.reopen(inquiry: Inquiry, take truth: Journey) -> Outing {
  proved require inquiry.could_be_real(truth)

  claim identical(result.inquiry, inquiry) and result.so_far == truth

  Outing { so_far: truth, inquiry, guilty: inquiry.case.guilty_journeys() }
}

pub fn Outing.station(self) -> Station { @so_far.last_station() }
pub fn Outing.time(self) -> Minute { @so_far.arrival() }

// Whether the suspect could stay here for the rest of the day, with the crime done.
pub fn Outing.is_complete(self) -> Bool {
  claim result == @inquiry.could_be_real(@so_far)

  @stay_refusal() is none
}

// Why the suspect can't stay here for the rest of the day, if there's a reason.
pub fn Outing.stay_refusal(self) -> Demand? {
  claim (result is none) == @inquiry.could_be_real(@so_far)

  if not @guilty.has(@so_far) { return :errand }
  unmet_demand(@inquiry, [@so_far])
}

// Returns the first demand that none of these guilty journeys meets along with the earlier ones.
fn unmet_demand(inquiry: Inquiry, guilty: [Journey]) -> Demand? {
  claim (result is none) == any journey in guilty { inquiry.agrees_with_reports(journey) }
  claim (result == :errand) == guilty.is_empty()

  if guilty.is_empty() { return :errand }
  var left = copy guilty
  for at, finding in inquiry.findings {
    // The journeys that are left agree with the reports so far.
    invariant every journey: Journey {
      left.has(journey)
        == (guilty.has(journey) and every earlier in inquiry.findings[..at] {
          earlier.fact.fits(journey)
            and not (inquiry.unwitnessed_answer(earlier) is some(lie) and lie.fits(journey))
        })
    }

    left.retain(journey => finding.fact.fits(journey))
    if left.is_empty() { return :sighting(finding.fact) }
    said = inquiry.unwitnessed_answer(finding) else continue
    left.retain(journey => not said.fits(journey))
    if left.is_empty() { return :lie(finding.checked) }
  }

  prove guilty.has(left[0]) and inquiry.agrees_with_reports(left[0])
  none
}

fn Outing.guilty_after(self, hops: [Hop]) -> List<Journey> {
  claim every journey: Journey {
    result.has(journey) == (@guilty.has(journey) and hops.is_prefix_of(journey.hops))
  }

  @guilty.filter(journey => journey.hops.first_items(hops.size) == hops)
}

// The journeys that the outing could still turn out to be.
fn Outing.completions(self) -> List<Journey> {
  claim every journey: Journey {
    result.has(journey)
      == (@inquiry.could_be_real(journey) and @so_far.hops.is_prefix_of(journey.hops))
  }

  var journeys = @guilty_after(@so_far.hops)
  journeys.retain(journey => @inquiry.agrees_with_reports(journey))
  journeys
}

// The trains that can be taken from here, earliest first.
pub fn Outing.departures(self) -> List<Hop> {
  claim every hop: Hop {
    result.has(hop) == any journey in @guilty {
      (@so_far.hops + [hop]).is_prefix_of(journey.hops) and @inquiry.could_be_real(journey)
    }
  }

  next_hops = @completions().filter_map(journey => journey.hops.get(@so_far.hops.size))

  // Each of these hops leads on to the journey that it came from.
  prove every journey in @completions() {
    if journey.hops.get(@so_far.hops.size) is some(hop) {
      @guilty.has(journey) and (@so_far.hops + [hop]).is_prefix_of(journey.hops)
    }
  }

  Set.of(next_hops).keys().sorted_by(hop => hop.departs)
}

// Takes the train from here, and gets off at `destination`.
pub fn Outing.ride(edit self, train: TrainNumber, destination: Station) {
  claim identical(@inquiry, old @inquiry)
  claim if fails { @so_far == old @so_far }
  claim if succeeds {
    (old @so_far.hops).is_prefix_of(@so_far.hops)
      and @so_far.hops.size > old @so_far.hops.size
      and (every at in old @so_far.hops.size..@so_far.hops.size { @so_far.hops[at].train == train })
      and @station() == destination
  }

  timetable = @inquiry.case.setting.railway.timetable
  run = timetable.hops.filter(hop => hop.train == train)
  first = run.find_where(hop => hop.from == @station()) else fail RideRefusal.no_such_ride
  last = run.find_where(hop => hop.to == destination) else fail RideRefusal.no_such_ride
  if last < first { fail RideRefusal.no_such_ride }
  if run[first].departs < @time() { fail RideRefusal.gone(run[first]) }
  if not timetable.can_catch(@so_far, run[first]) { fail RideRefusal.too_tight(run[first]) }

  hops = @so_far.hops + run[first..last + 1]
  if unmet_demand(@inquiry, @guilty_after(hops)) is some(demand) {
    fail RideRefusal.dead_end(demand)
  }

  @so_far.hops = hops
}

// Takes back the last train, if there is one.
pub fn Outing.undo(edit self) {
  claim identical(@inquiry, old @inquiry) and @so_far.hops.is_prefix_of(old @so_far.hops)
  claim if (old @so_far.hops).last() is some(last) {
    (every at in @so_far.hops.size..old @so_far.hops.size {
      (old @so_far.hops)[at].train == last.train
    }) and @so_far.hops.last()?.train != last.train
  }

  last = @so_far.hops.last() else return
  changed_after = @so_far.hops.find_last_where(hop => hop.train != last.train) else -1
  @so_far.hops.truncate(changed_after + 1)
}

// Makes the rest of the journey, favouring a short one, since that's easier to lie about.
pub fn Outing.complete(edit self, edit rng: Rng) {
  claim identical(@inquiry, old @inquiry)
  claim @is_complete() and (old @so_far.hops).is_prefix_of(@so_far.hops)

  @so_far = rng.sample(@completions(), 10).min_by(journey => journey.hops.size)
    else panic("no ride is taken that leads to a dead end")
}
