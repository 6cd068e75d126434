import ./sketch { at, hall, names }

fn warned(cave: Cave) -> Text { names(all_spots.filter(tile => cave.is_warned(tile))) }

fn rubble(cave: Cave) -> Text {
  names(all_spots.filter(tile => cave.terrain[tile] == :rubble))
}

// The hall at the end of the turn in which F5 was eaten.
fn cracked_hall() -> Cave {
  var cave = Cave(hall())
  cave.dig(at("F5"))
  cave.end_turn()
  cave
}

test "a pillar holds when it carries exactly its strength" {
  var cave = Cave(hall())
  expect names(cave.tiles_on(at("F4"))) == "F3 E4 F4 G4"
  expect cave.loads[at("F4")] == 4
  cave.end_turn()
  expect cave.is_calm()
}

test "an eaten block's roof moves to its neighbor, which cracks" {
  cave = cracked_hall()
  expect cave.loads[at("F4")] == 7 and cave.loads[at("F5")] == 0
  expect warned(cave) == "F3 E4 F4 G4 E5 F5 G5"
}

test "rubble falls after two more turns, and not after one" {
  var cave = cracked_hall()
  cave.end_turn()
  expect rubble(cave) == ""
  cave.end_turn()
  expect rubble(cave) == "F3 E4 F4 G4 E5 F5 G5"
  expect cave.is_calm() and cave.salt_left() == 17
}

test "eating a cracked pillar doesn't call off the fall" {
  var cave = cracked_hall()
  cave.dig(at("F4"))
  cave.end_turn()
  cave.end_turn()
  expect rubble(cave) == "F3 E4 F4 G4 E5 F5 G5"
}

test "roof that shifts onto a cracked pillar gets a full round of its own" {
  var crowded = hall()
  crowded[at("E4")] = :gray_salt
  var cave = Cave(crowded)
  cave.dig(at("F5"))
  cave.end_turn()
  expect warned(cave) == "F3 F4 G4 F5 G5"
  cave.dig(at("E4"))
  cave.end_turn()
  cave.end_turn()
  expect rubble(cave) == "F3 F4 G4 F5 G5"
  expect cave.warnings[at("E4")] == :sagging
  cave.end_turn()
  expect cave.terrain[at("E4")] == :rubble
}

test "cleared rubble has a roof to be carried again" {
  var cave = cracked_hall()
  cave.end_turn()
  cave.end_turn()
  expect names(cave.tiles_on(at("F6"))) == "E6 F6 G6"
  cave.dig(at("F5"))
  expect names(cave.tiles_on(at("F6"))) == "F5 E6 F6 G6"
}

test "a map with a wrong symbol or a wrong size is refused" {
  expect ground.parse("#".repeat(spot_count)) is not none
  expect ground.parse("#".repeat(spot_count - 1)) is none
  expect ground.parse("?".repeat(spot_count)) is none
}
