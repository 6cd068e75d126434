import ./sketch { at, game_in, hall, play }

fn start() -> Game { game_in(hall(), "E5 B6 B9 F2 K6 K9") }

test "the leading elephant goes if it can, and otherwise the nearest" {
  expect move_to(start(), 0, at("C7")) == Move.walk(0, at("C7"))
  expect move_to(start(), 0, at("C9")) == Move.walk(2, at("C9"))
  expect move_to(start(), 0, at("A6")) == Move.dig(1, at("A6"))
}

test "a tile that no elephant can get to means nothing" {
  for tile in ["L6", "F4", "J8", "B6", "A1"] { expect move_to(start(), 0, at(tile)) is none }
}

test "an elephant that can't act doesn't lead" {
  expect leading(start(), 2) == 2 and leading(start(), 4) == 0
  expect leading(play(start(), "E5xF5 K6xL6 B6xA6"), 3) == 4
}
