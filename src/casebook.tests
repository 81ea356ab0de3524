test "a drawn case has 40 alibis and 40 guilty journeys, and the crime could be on any of its hours" {
  var rng = random.new(each(0..20))
  case = draw(edit rng)
  scene = case.setting.scene
  expect Set.of(case.journeys).size == case.journeys.size
  alibis = case.journeys.count(journey => {
    crime_hours.all(hour => journey.place_at(hour) != :station(scene))
  })

  expect alibis >= 40 and case.journeys.size - alibis >= 40
  for hour in crime_hours {
    expect case.journeys.any(journey => journey.place_at(hour) == :station(scene))
  }
}

// Draws as `draw` does, but without asking whether the case can be won.
fn first_varied_case(edit rng: Rng) -> Case {
  loop {
    if Case.of(draw_setting(edit rng)) is some(case) and is_varied(case) { return case }
  }
}

test "a case that has a fair journey isn't drawn again, and looking for one spends no draws" {
  seed = each(1, 2, 3, 1646, 5747, 6834)
  var rng = random.new(seed), plain = random.new(seed)
  expect draw(edit rng).journeys == first_varied_case(edit plain).journeys
  expect rng.next() == plain.next()
}
