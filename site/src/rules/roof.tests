import ./ground { Ground }
import ./sketch { at }

// Where the roof over `tile` rests, if the only rocks are these and the corner.
fn rests_on(tile: Str, rocks: [Str]) -> Text {
  var terrain: Terrain = List.filled(spot_count, Ground.floor)
  terrain[0] = :bedrock
  for rock in rocks { terrain[at(rock)] = :white_salt }
  grid.name(nearest_rock(terrain, at(tile)))
}

test "a rock carries the roof right over it" { expect rests_on("E5", ["E4", "E5"]) == "E5" }

test "distance is measured in a straight line" {
  expect rests_on("E5", ["E2", "G7"]) == "G7"
  expect rests_on("E5", ["D4", "E6"]) == "E6"
}

test "of two equally near rocks, the deeper one takes the tile" {
  expect rests_on("E5", ["E4", "D5", "F5", "E6"]) == "E4"
  expect rests_on("E5", ["D5", "E6"]) == "D5"
}

test "of two equally near and deep rocks, the one nearer the middle takes the tile" {
  expect rests_on("E5", ["D5", "F5"]) == "F5"
  expect rests_on("H5", ["G5", "I5"]) == "G5"
}
