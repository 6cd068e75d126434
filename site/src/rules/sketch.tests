// Helpers for writing positions in tests.
import ./grid { Spot, all_spots }
import ./ground { Terrain }

// The tile with a name such as "C4".
pub fn at(name: Str) -> Spot {
  all_spots.first_where(spot => grid.name(spot) == name) else panic("no tile is called {name}")
}

pub fn names(spots: [Spot]) -> Text { spots.map(spot => grid.name(spot)).join(" ") }

pub fn drawn(drawing: Str) -> Terrain { ground.parse(drawing) else panic("the map is drawn wrong") }

// The white pillar at F4 carries four tiles, which is all that it can. Eating the rose salt at F5
// hands it three more, and its fall would shut the chamber behind it, with E1 and G1 inside.
pub fn hall() -> Terrain {
  drawn("""
    ##############
    #####6.6######
    #####...######
    #####...######
    ####..3..#####
    ####..6..#####
    #1....1.....3#
    ##...####...##
    ##...####...##
    ##...####...##
    ~~~~~~~~~~~~~~
    """)
}
