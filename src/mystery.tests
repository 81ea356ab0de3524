import ./samples { calder, small_case, small_setting, trains }

test "a case lists the journeys that end where the suspect was arrested" {
  case = small_case()
  expect case.innocent_journeys().map(trains) == [[10, 10], [12, 12], [14, 14]]
  expect case.guilty_journeys().size == 10
}

test "a setting with no alibi, or with no way to the scene, isn't a case" {
  expect Case.of(Setting { ..small_setting(), scene: calder }) is none
  expect Case.of(Setting { ..small_setting(), scene: 5 }) is none
}

test "a generated case has 40 alibis and 40 guilty journeys, and the crime could be on any of its hours" {
  var rng = random.new(each(0..20))
  case = generate(edit rng)
  scene = case.setting.scene
  expect Set.of(case.journeys).size == case.journeys.size
  alibis = case.journeys.count(journey => {
    crime_hours.all(hour => journey.place_at(hour) != :station(scene))
  })

  expect alibis >= 40 and case.journeys.size - alibis >= 40
  for hour in crime_hours {
    expect case.journeys.any(journey => journey.place_at(hour) == :station(scene))
  }
}
