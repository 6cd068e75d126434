// What the claims mean by a way through the cave. None of this runs: routes.stet has the search.
import ./grid { Spot, all_spots, are_adjacent, spot_count }
import ./ground { Terrain }

// Whether `tile` is at most `count` steps from one of `starts`. Each step crosses an edge, onto
// floor that isn't in `taken`.
pub spec fn is_within(
  count: Int,
  terrain: Terrain,
  starts: [Spot],
  taken: [Spot],
  tile: Spot,
) -> Bool {
  if count <= 0 { return count == 0 and starts.has(tile) }
  starts.has(tile)
    or (terrain[tile] == :floor and not taken.has(tile) and any from in 0..spot_count {
      are_adjacent(from, tile) and is_within(count - 1, terrain, starts, taken, from)
    })
}

// A proof's numbers have no limit, so this can stand for any number of steps.
pub spec data Length { count: Int }

pub spec fn hillside(terrain: Terrain) -> [Spot] { all_spots.filter(spot => terrain[spot] == :outside) }

// Whether a tile is on the hillside, or is floor that's joined to it by floor.
pub spec fn leads_to_daylight(terrain: Terrain, tile: Spot) -> Bool {
  any length: Length {
    is_within(length.count, terrain, hillside(terrain), [], tile)
  }
}

pub proof fn way_out(length: Length, terrain: Terrain, tile: Spot) {
  require is_within(length.count, terrain, hillside(terrain), [], tile)
  claim leads_to_daylight(terrain, tile)
}

pub proof fn spare_steps_do_no_harm(
  count: Int,
  more: Int,
  terrain: Terrain,
  starts: [Spot],
  taken: [Spot],
  tile: Spot,
) {
  require count <= more and is_within(count, terrain, starts, taken, tile)
  claim is_within(more, terrain, starts, taken, tile)

  if count > 0 {
    prove every from in 0..spot_count {
      if is_within(count - 1, terrain, starts, taken, from) {
        is_within(more - 1, terrain, starts, taken, from)
      }
    } by {
      spare_steps_do_no_harm(count - 1, more - 1, terrain, starts, taken, from)
    }
  }
}
