import ./sketch { at, hall, names }

test "a path goes round rock" {
  steps = steps_from(hall(), [at("E6")])
  expect names(path_to(steps, at("G6"))) == "E6 E5 E4 E3 F3 G3 G4 G5 G6"
  expect path_to(steps, at("F5")).is_empty()
}

test "a path goes round a tile that's taken, and stops at its limit" {
  steps = steps_from(hall(), [at("E6")], taken: [at("E5")], limit: 4)
  expect names(path_to(steps, at("E4"))) == "E6 D6 D5 D4 E4"
  expect steps[at("E3")] is none and steps[at("E5")] is none
}

test "rubble cuts off what's behind it" {
  var terrain = hall()
  expect steps_from_outside(terrain)[at("F1")] == 11
  terrain[at("E3")] = :rubble
  expect steps_from_outside(terrain)[at("F1")] == 12
  terrain[at("G3")] = :rubble
  expect steps_from_outside(terrain)[at("F1")] is none
}
