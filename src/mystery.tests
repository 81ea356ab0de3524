import ./samples { calder, small_case, small_setting, trains }

test "a case lists the journeys that end where the suspect was arrested" {
  case = small_case()
  expect case.innocent_journeys().map(trains) == [[10, 10], [12, 12], [14, 14]]
  expect case.guilty_journeys().size == 10
}

test "a setting with no alibi, or with no way to the scene, isn't a case" {
  expect Case.of(Setting { ..small_setting(), scene: calder }) is none
  expect Case.of(Setting { ..small_setting(), scene: 5 }) is none
}
