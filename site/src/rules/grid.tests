import ./sketch { at, names }

expect name(columns + 1) == "A1"
expect mirrored(at("B7")) == at("K7")
expect names(neighbors[at("C4")]) == "C3 B4 D4 C5"

test "the grid doesn't wrap round at its edges" {
  expect spot_at(-1, 3) is none and spot_at(columns, 3) is none and spot_at(3, rows) is none
  expect neighbors[columns - 1] == [columns - 2, 2 * columns - 1]
}
