// Which rock holds up each roof tile, and how many tiles each rock carries.
import ./grid { Spot, column, columns, row, spot_count }
import ./ground { Terrain }

// For each tile, the rock that its roof rests on.
pub type Supports = List<Spot> where it.size == spot_count

// For each tile, the number of roof tiles that rest on it.
pub type Loads = List<Int> where it.size == spot_count

// The square of the straight distance, which orders tiles as the distance does.
fn distance(a: Spot, b: Spot) -> Int {
  (across, down) = (column(a) - column(b), row(a) - row(b))
  across * across + down * down
}

// How far a tile is from the cave's middle line, in half tiles.
fn off_center(spot: Spot) -> Int { (2 * column(spot) + 1 - columns).abs() }

// Whether the roof over `tile` would sooner rest on `a` than on `b`. The nearer rock wins, then the
// one that's deeper in the cave, and then the one nearer the middle. No side of the cave is
// favored.
pub fn prefers(tile: Spot, a: Spot, b: Spot) -> Bool {
  if distance(tile, a) != distance(tile, b) { return distance(tile, a) < distance(tile, b) }
  if row(a) != row(b) { return row(a) < row(b) }
  off_center(a) < off_center(b)
}

// The rule for ties as it's told, with the middle line between columns 6 and 7. The least wins.
spec fn rank(tile: Spot, rock: Spot) -> (Int, Int, Int) {
  (x, y) = (rock % 14, rock / 14)
  (across, down) = (x - tile % 14, y - tile / 14)
  (across * across + down * down, y, max(6 - x, x - 7))
}

pub proof fn ties_follow_the_rule(tile: Spot, a: Spot, b: Spot) {
  claim prefers(tile, a, b) == (rank(tile, a) < rank(tile, b))
}

// The rule leaves no tie open: of two different rocks, a tile prefers exactly one.
pub proof fn ties_are_settled(tile: Spot, a: Spot, b: Spot) {
  claim a == b or prefers(tile, a, b) != prefers(tile, b, a)
}

// The rule treats the two herds' sides alike.
pub proof fn ties_are_fair(tile: Spot, a: Spot, b: Spot) {
  claim prefers(tile, a, b) == prefers(grid.mirrored(tile), grid.mirrored(a), grid.mirrored(b))
}

pub spec fn is_nearest_rock(terrain: Terrain, tile: Spot, rock: Spot) -> Bool {
  terrain[rock].is_rock() and every other in 0..spot_count {
    not (terrain[other].is_rock() and prefers(tile, other, rock))
  }
}

pub proof fn rock_is_nearest_to_itself(tile: Spot, other: Spot) {
  claim tile == other or prefers(tile, tile, other)
}

// The corner is always bedrock, so there's always some rock to rest on.
pub fn nearest_rock(terrain: Terrain, tile: Spot) -> Spot {
  proved require terrain[0] == :bedrock
  claim is_nearest_rock(terrain, tile, result)
  claim every other in 0..spot_count {
    if terrain[other].is_rock() { distance(tile, result) <= distance(tile, other) }
  }

  var best: Spot = 0
  for spot in 0..spot_count {
    if terrain[spot].is_rock() and prefers(tile, spot, best) { best = spot }
  }

  best
}

pub spec fn tiles_resting_on(terrain: Terrain, supports: Supports, rock: Spot) -> Int {
  range_list(0, spot_count).count(tile => terrain[tile].has_roof() and supports[tile] == rock)
}

pub fn count_loads(terrain: Terrain, supports: Supports) -> Loads {
  claim every rock in 0..spot_count { result[rock] == tiles_resting_on(terrain, supports, rock) }

  // No roof tile is left out, and none is counted twice.
  claim result.sum() == terrain.count(ground => ground.has_roof())

  var loads = List.filled(spot_count, 0)
  for tile, ground in terrain {
    invariant every rock in 0..spot_count {
      loads[rock]
        == range_list(0, tile).count(it => terrain[it].has_roof() and supports[it] == rock)
    }

    if ground.has_roof() { loads[supports[tile]] += 1 }
  }

  loads
}
