// The map is a grid of tiles. Row 0 is the back of the cave, and the last row is the open hillside.

pub const columns = 14
pub const rows = 11
pub const spot_count = columns * rows

// A tile's position, counted along each row from the back left corner.
pub type Spot = Int where 0 <= it < spot_count

pub fn column(spot: Spot) -> Int { spot % columns }

pub fn row(spot: Spot) -> Int { spot / columns }

pub fn spot_at(x: Int, y: Int) -> Spot? {
  if 0 <= x < columns and 0 <= y < rows { y * columns + x } else { none }
}

// The same tile on the other herd's side of the cave.
pub fn mirrored(spot: Spot) -> Spot { row(spot) * columns + columns - 1 - column(spot) }

pub fn are_adjacent(a: Spot, b: Spot) -> Bool {
  claim result == ((a - b).abs() == columns or ((a - b).abs() == 1 and a / columns == b / columns))

  (column(a) - column(b)).abs() + (row(a) - row(b)).abs() == 1
}

pub const all_spots: List<Spot> = List.filled_by(spot_count, index => Spot(index))

// For each tile, the tiles that share an edge with it.
pub const neighbors: List<List<Spot>> =
  all_spots.map(spot => all_spots.filter(other => are_adjacent(spot, other)))

pub proof fn neighbors_are_adjacent(a: Spot, b: Spot) {
  claim neighbors[a].has(b) == are_adjacent(a, b)
}

pub proof fn every_spot_is_listed(spot: Spot) { claim all_spots.has(spot) }

// The first column is solid bedrock, so the letters start at the second.
const column_letters = "<ABCDEFGHIJKL>"

// A name such as "C4".
pub fn name(spot: Spot) -> Text { "{column_letter(column(spot))}{row(spot)}" }

pub fn named(wanted: Str) -> Spot? { all_spots.first_where(spot => name(spot) == wanted) }

pub fn column_letter(x: Int) -> Char { Char(column_letters[x]) }
