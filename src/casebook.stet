// Invents the cases. Both parts get theirs from `draw`, so a number gives the same case in each.
import random { Rng }
import ./clock { Minute }
import ./fairness
import ./mystery { Case, Setting, crime_hours }
import ./railway { pick }
import ./timetable { Station, station_count }

// With fewer journeys than this on either side, there's too little to choose from or to work out.
const enough_journeys = 40

// Each of these is followed by the name of the scene.
const crimes: List<Text> = [
  "Colonel Pargeter was shot in the waiting room at",
  "Lady Orme's emeralds vanished from the cloakroom at",
  "The only copy of Sir Hector's will was burned in the porters' stove at",
  "The bishop's tea was poisoned in the refreshment room at",
  "The colliery payroll was lifted from the parcels office at",
  "A blackmailer was pushed from the footbridge at",
  "The Admiralty's submarine plans were taken from a locked trunk at",
  "The vicar's prize marrow was stabbed to pulp on the platform at",
]

// Draws settings until one makes a good game, which is one that's varied and that can be won.
pub fn draw(edit rng: Rng) -> Case {
  claim result.journeys.count(journey => result.setting.is_guilty(journey)) >= 40
  claim result.journeys.count(journey => not result.setting.is_guilty(journey)) >= 40
  claim every hour in 11..=15 {
    any journey in result.journeys {
      journey.place_at(Minute(hour * 60)) == :station(result.setting.scene)
    }
  }

  claim fairness.has_fair_journey(result)

  loop {
    case = Case.of(draw_setting(edit rng)) else continue
    if is_varied(case) and fairness.find_journey(rng, case) is not none { return case }
  }
}

fn draw_setting(edit rng: Rng) -> Setting {
  stations = rng.sample(List.filled_by(station_count, at => Station(at)), 3)
  Setting {
    railway: railway.generate(edit rng),
    crime: pick(edit rng, crimes),
    scene: stations[0],
    home: stations[1],
    arrested_at: stations[2],
  }
}

// Whether there are enough journeys on each side, and the crime could be on any of its hours.
fn is_varied(case: Case) -> Bool {
  case.guilty_journeys().size >= enough_journeys
    and case.innocent_journeys().size >= enough_journeys
    and crime_hours.all(
      hour => case.journeys.any(journey => case.setting.is_at_scene(journey, hour))
    )
}
