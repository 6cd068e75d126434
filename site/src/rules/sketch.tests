// Helpers for writing positions in tests.
import ./grid { Spot, all_spots }

// The tile with a name such as "C4".
pub fn at(name: Str) -> Spot {
  all_spots.first_where(spot => grid.name(spot) == name) else panic("no tile is called {name}")
}

pub fn names(spots: [Spot]) -> Text { spots.map(spot => grid.name(spot)).join(" ") }
