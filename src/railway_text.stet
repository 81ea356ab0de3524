// How the railway and its journeys are printed.
import ./clock { Minute }
import ./railway { Railway, Service }
import ./timetable { Journey, Station, TrainNumber, station_count }

// The map, the trains, and the time that a change takes at each station.
pub fn timetable_page(railway: Railway) -> Text {
  var rows: List<Text> = ["THE TIMETABLE", ""]
  map_rows = railway.map.lines()
  for station in 0..station_count {
    map_row = map_rows.get(station) else ""
    minutes = railway.timetable.change_minutes[station]
    rows.push(
      "    {map_row.pad_end(14)}{railway.name(station).pad_end(9)}"
        + "{"{minutes}".pad_start(2)} minutes to change trains"
    )
  }

  for line in railway.lines {
    rows.push("")
    back = service_rows(railway, line.back)
    for at, outward in service_rows(railway, line.outward) { rows.push("{outward} | {back[at]}") }
  }

  rows.join("\n")
}

// A column for each train, which reads downward.
fn service_rows(railway: Railway, service: Service) -> List<Text> {
  var rows: List<Text> = [table_row("Train", service.trains.map(train => "{train}"))]
  for station in service.stations {
    times = service.trains.map(train => clock.format(call_time(railway, train, station)))
    rows.push(table_row(railway.name(station), times))
  }

  rows
}

fn table_row(heading: Str, cells: [Text]) -> Text {
  heading.pad_end(8) + cells.map(cell => cell.pad_start(6)).join("")
}

fn call_time(railway: Railway, train: TrainNumber, station: Station) -> Minute {
  for hop in railway.timetable.hops {
    if hop.train == train and hop.from == station { return hop.departs }
    if hop.train == train and hop.to == station { return hop.arrives }
  }

  panic("a train calls at every station on its line")
}

// A line for each train that the journey takes, however many stations it passes through.
pub fn itinerary(railway: Railway, journey: Journey) -> Text {
  if journey.hops.is_empty() { return "  stayed at {railway.name(journey.start)}" }
  journey.hops
    .chunks_by(hop => hop.train)
    .map(ride => {
      (first, last) = (ride[0], ride[ride.size - 1])
      "  train {first.train}  {clock.format(first.departs)} {railway.name(first.from).pad_end(8)}"
        + " -> {clock.format(last.arrives)} {railway.name(last.to)}"
    })
    .join("\n")
}
