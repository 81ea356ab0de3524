// A case: the railway, the crime, and what both sides know before the first question. It holds
// nothing about the journey that the suspect really made.
import ./clock { Minute, day_ends }
import ./railway { Railway }
import ./timetable { Journey, Station }

// The clock was striking, but nobody counted the strokes.
pub const crime_hours: [Minute; 5] = [11 * 60, 12 * 60, 13 * 60, 14 * 60, 15 * 60]

// The suspect was at `home` when the day began, and at `arrested_at` when it ended.
pub data Setting {
  railway: Railway,
  crime: Text,
  scene: Station,
  home: Station,
  arrested_at: Station,
}

// Whether the timetable allows the journey, and it fits the two facts that the case opens with.
pub spec fn Setting.is_possible(self, journey: Journey) -> Bool {
  @railway.timetable.allows(journey)
    and journey.start == @home
    and journey.place_at(day_ends) == :station(@arrested_at)
}

pub fn Setting.is_at_scene(self, journey: Journey, hour: Minute) -> Bool {
  journey.place_at(hour) == :station(@scene)
}

// Whether the journey is at the scene as the clock strikes. Passing through at another time is no
// crime.
pub fn Setting.is_guilty(self, journey: Journey) -> Bool {
  claim result == any hour in 11..=15 { journey.place_at(Minute(hour * 60)) == :station(@scene) }

  crime_hours.any(hour => @is_at_scene(journey, hour))
}

// Whether the journey is possible and takes in the crime, whatever the constable may report later.
pub spec fn Setting.is_possible_and_guilty(self, journey: Journey) -> Bool {
  @is_possible(journey) and @is_guilty(journey)
}

pub type Case { pub readonly setting: Setting, pub readonly journeys: Frozen<List<Journey>> }
  // `journeys` lists exactly the possible journeys, once each.
  claim @journeys.all_distinct(journey => journey)
  claim every journey in @journeys { @setting.is_possible(journey) }
  claim every journey: Journey {
    if @setting.is_possible(journey) { @journeys.has(journey) }
  }
  // There's a believable false itinerary, and a way to commit the crime.
  claim any journey in @journeys { not @setting.is_guilty(journey) }
  claim any journey in @journeys { @setting.is_guilty(journey) }

// Returns none if the suspect would have no alibi, or no way to commit the crime.
pub fn Case.of(take setting: Setting) -> Case? {
  claim if result is some(case) { identical(case.setting, old setting) }
  claim (result is not none)
    == ((any journey: Journey {
      (old setting).is_possible(journey) and (old setting).is_guilty(journey)
    })
      and any journey: Journey {
        (old setting).is_possible(journey) and not (old setting).is_guilty(journey)
      })

  journeys = setting.railway.timetable.journeys_from(setting.home)
    .filter(journey => journey.place_at(day_ends) == :station(setting.arrested_at))
  if journeys.all(journey => setting.is_guilty(journey)) { return none }
  if not journeys.any(journey => setting.is_guilty(journey)) { return none }
  Case { setting, journeys: Frozen.of(journeys) }
}

pub fn Case.guilty_journeys(self) -> List<Journey> {
  @journeys.filter(journey => @setting.is_guilty(journey))
}

pub fn Case.innocent_journeys(self) -> List<Journey> {
  @journeys.filter(journey => not @setting.is_guilty(journey))
}
