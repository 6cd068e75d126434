// What the claims mean by a way through the cave. None of this runs: routes.stet has the search.
import ./grid { Spot, all_spots, are_adjacent, spot_count }
import ./ground { Terrain }

// Whether `tile` is at most `count` steps from one of `starts`. Each step crosses an edge, onto
// floor that isn't in `taken`.
pub spec fn is_within(
  count: Int,
  terrain: Terrain,
  starts: [Spot],
  taken: [Spot],
  tile: Spot,
) -> Bool {
  if count <= 0 { return count == 0 and starts.has(tile) }
  starts.has(tile)
    or (terrain[tile] == :floor and not taken.has(tile) and any from in 0..spot_count {
      are_adjacent(from, tile) and is_within(count - 1, terrain, starts, taken, from)
    })
}

// A proof's numbers have no limit, so this can stand for any number of steps.
pub spec data Length { count: Int }

pub spec fn hillside(terrain: Terrain) -> [Spot] {
  all_spots.filter(spot => terrain[spot] == :outside)
}

// Whether a tile is on the hillside, or is floor that's joined to it by floor.
pub spec fn leads_to_daylight(terrain: Terrain, tile: Spot) -> Bool {
  any length: Length {
    is_within(length.count, terrain, hillside(terrain), [], tile)
  }
}

pub proof fn way_out(length: Length, terrain: Terrain, tile: Spot) {
  require is_within(length.count, terrain, hillside(terrain), [], tile)
  claim leads_to_daylight(terrain, tile)
}

pub proof fn spare_steps_do_no_harm(
  count: Int,
  more: Int,
  terrain: Terrain,
  starts: [Spot],
  taken: [Spot],
  tile: Spot,
) {
  require count <= more and is_within(count, terrain, starts, taken, tile)
  claim is_within(more, terrain, starts, taken, tile)

  if count > 0 {
    prove every from in 0..spot_count {
      if is_within(count - 1, terrain, starts, taken, from) {
        is_within(more - 1, terrain, starts, taken, from)
      }
    } by {
      spare_steps_do_no_harm(count - 1, more - 1, terrain, starts, taken, from)
    }
  }
}

// Nothing has changed, except that some salt or rubble may have become floor.
pub spec fn is_dug_from(after: Terrain, before: Terrain) -> Bool {
  every spot in 0..spot_count {
    after[spot] == before[spot] or (before[spot].can_be_dug() and after[spot] == :floor)
  }
}

// Digging closes no way.
pub proof fn digging_keeps_daylight(before: Terrain, after: Terrain, tile: Spot) {
  require is_dug_from(after, before)
  require leads_to_daylight(before, tile)
  claim leads_to_daylight(after, tile)

  prove every length: Length {
    if is_within(length.count, before, hillside(before), [], tile) {
      leads_to_daylight(after, tile)
    }
  } by {
    digging_keeps_a_way(length.count, before, after, tile)
  }
}

proof fn digging_keeps_a_way(count: Int, before: Terrain, after: Terrain, tile: Spot) {
  require is_dug_from(after, before)
  require is_within(count, before, hillside(before), [], tile)
  claim is_within(count, after, hillside(after), [], tile)

  if count > 0 {
    prove every from in 0..spot_count {
      if is_within(count - 1, before, hillside(before), [], from) {
        is_within(count - 1, after, hillside(after), [], from)
      }
    } by {
      digging_keeps_a_way(count - 1, before, after, from)
    }
  }
}

// Whoever walks away from daylight can walk back.
pub proof fn walking_keeps_daylight(
  count: Int,
  terrain: Terrain,
  start: Spot,
  taken: [Spot],
  goal: Spot,
) {
  require leads_to_daylight(terrain, start) and is_within(count, terrain, [start], taken, goal)
  claim leads_to_daylight(terrain, goal)

  if count > 0 and goal != start {
    prove every from in 0..spot_count {
      if are_adjacent(from, goal) and is_within(count - 1, terrain, [start], taken, from) {
        leads_to_daylight(terrain, goal)
      }
    } by {
      walking_keeps_daylight(count - 1, terrain, start, taken, from)
      prove every length: Length {
        if is_within(length.count, terrain, hillside(terrain), [], from) {
          leads_to_daylight(terrain, goal)
        }
      } by {
        way_out(Length { count: length.count + 1 }, terrain, goal)
      }
    }
  }
}

// The hillside is in daylight, and nothing else is but floor.
pub proof fn daylight_is_open(terrain: Terrain, tile: Spot) {
  claim if terrain[tile] == :outside { leads_to_daylight(terrain, tile) }
  claim if leads_to_daylight(terrain, tile) { terrain[tile] is :outside | :floor }

  grid.every_spot_is_listed(tile)
}
