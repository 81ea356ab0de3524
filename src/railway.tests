test "trains run within the day, and never call at a time that can be asked about" (seed: u32) {
  var rng = random.new(seed)
  for hop in generate(edit rng).timetable.hops {
    expect day_starts < hop.departs and hop.arrives < day_ends
    expect hop.departs % 30 != 0 and hop.arrives % 30 != 0
  }
}

// The summing-up's `quickest_is_late` relies on this.
test "a train takes under half an hour between stations" (seed: u32) {
  var rng = random.new(seed)
  expect generate(edit rng).timetable.hops.all(hop => hop.arrives - hop.departs < 30)
}

test "each train runs its whole line, without a break" (seed: u32) {
  var rng = random.new(seed)
  railway = generate(edit rng)
  for line in railway.lines {
    for service in [line.outward, line.back] {
      for train in service.trains {
        hops = railway.timetable.hops.filter(hop => hop.train == train)
        expect hops.map(hop => hop.from) == service.stations[..service.stations.size - 1]
        expect hops.map(hop => hop.to) == service.stations[1..]
        for at in 1..hops.size { expect hops[at].departs == hops[at - 1].arrives }
      }
    }
  }
}

test "a station's name begins with its letter, and fits the timetable" {
  for at, names in names_by_initial {
    expect names.words().all(name => name[0] == "ABCDEF"[at] and name.size <= 8)
  }
}
