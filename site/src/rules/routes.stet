// Ways through the cave, over open floor.
import ./grid { Spot, all_spots, are_adjacent, neighbors, spot_count }
import ./ground { Terrain }
import ./ways { Length, is_within, leads_to_daylight }

// For each tile, the fewest steps that lead to it, or none if it can't be reached.
pub type Steps = List<Int?> where it.size == spot_count

// Each start has a count of 0, and every other count is that of a real way, within the limit.
spec fn are_real(
  steps: Steps,
  terrain: Terrain,
  starts: [Spot],
  taken: [Spot],
  limit: Size?,
) -> Bool {
  (every start in starts { steps[start] == 0 }) and every tile in 0..spot_count {
    if steps[tile] is some(count) {
      is_within(count, terrain, starts, taken, tile) and 0 <= count <= (limit else count)
    }
  }
}

// Every step that can be taken from a tile has been counted.
spec fn is_spread(steps: Steps, terrain: Terrain, taken: [Spot], from: Spot, so_far: Int) -> Bool {
  every next in 0..spot_count {
    if are_adjacent(from, next) and terrain[next] == :floor and not taken.has(next) {
      steps[next] is some(count) and count <= so_far + 1
    }
  }
}

// Every step has been counted from every tile that's short of the limit.
spec fn is_finished(steps: Steps, terrain: Terrain, taken: [Spot], limit: Size?) -> Bool {
  every tile in 0..spot_count {
    if steps[tile] is some(count) and count != limit {
      is_spread(steps, terrain, taken, tile, count)
    }
  }
}

// The queue has the nearest tiles first, and nothing is more than a step beyond `nearest`.
spec fn is_in_order(queue: Deque<(Spot, Int)>, steps: Steps, nearest: Int) -> Bool {
  (every i in 0..queue.size { steps[queue[i].0] == queue[i].1 and nearest <= queue[i].1 })
    and (every later in 0..queue.size {
      every i in 0..later { queue[i].1 <= queue[later].1 }
    })
    and every tile in 0..spot_count { (steps[tile] else nearest) <= nearest + 1 }
}

// Spreads out from `starts` for up to `limit` steps, and never onto a tile in `taken`.
pub fn steps_from(
  terrain: Terrain,
  starts: [Spot],
  taken: [Spot] = [],
  limit: Size? = none,
) -> Steps {
  claim are_real(result, terrain, starts, taken, limit)
  claim is_finished(result, terrain, taken, limit)

  var steps: Steps = List.filled(spot_count, none)
  var queue = Deque<(Spot, Int)>()
  for done, start in starts {
    invariant every tile in 0..spot_count {
      steps[tile] == if starts[..done].has(tile) { 0 } else { none }
    }

    steps[start] = 0
    queue.push_back((start, 0))
  }

  spec var nearest = 0
  loop {
    // Counts are never wrong, tiles leave the queue nearest first, and each one that has left it
    // has been spread from. So when the queue is empty, no way has been missed.
    invariant are_real(steps, terrain, starts, taken, limit)
    invariant is_in_order(queue, steps, nearest)
    invariant every tile in 0..spot_count {
      if steps[tile] is some(count) and count != limit {
        queue.has((tile, count)) or is_spread(steps, terrain, taken, tile, count)
      }
    }

    spec waiting = queue
    (spot, so_far) = queue.pop_front() else break
    prove waiting[0] == (spot, so_far) and queue.size == waiting.size - 1
    prove every i in 0..queue.size { queue[i] == waiting[i + 1] }
    spec nearest = so_far
    if so_far == limit { continue }
    for done, next in neighbors[spot] {
      invariant are_real(steps, terrain, starts, taken, limit) and steps[spot] == so_far
      invariant is_in_order(queue, steps, so_far)
      invariant every tile in 0..spot_count {
        if steps[tile] is some(count) and count != limit and tile != spot {
          queue.has((tile, count)) or is_spread(steps, terrain, taken, tile, count)
        }
      }

      invariant every tile in neighbors[spot][..done] {
        if terrain[tile] == :floor and not taken.has(tile) { steps[tile] is not none }
      }

      proof grid.neighbors_are_adjacent(spot, next)
      if terrain[next] == :floor and steps[next] is none and not taken.has(next) {
        steps[next] = so_far + 1
        queue.push_back((next, so_far + 1))
      }
    }

    prove every tile in 0..spot_count { neighbors[spot].has(tile) == are_adjacent(spot, tile) }
  }

  steps
}

// A search that has finished has found every way, or a shorter one.
proof fn no_way_is_missed(
  steps: Steps,
  terrain: Terrain,
  starts: [Spot],
  taken: [Spot],
  limit: Size?,
  count: Int,
  tile: Spot,
) {
  require are_real(steps, terrain, starts, taken, limit)
    and is_finished(steps, terrain, taken, limit)
  require count <= (limit else count) and is_within(count, terrain, starts, taken, tile)
  claim steps[tile] is some(found) and found <= count

  if count > 0 {
    prove every from in 0..spot_count {
      if is_within(count - 1, terrain, starts, taken, from) {
        steps[from] is some(found) and found < count
      }
    } by {
      no_way_is_missed(steps, terrain, starts, taken, limit, count - 1, from)
    }
  }
}

// The steps from one tile to each that's within `limit` of it.
pub fn steps_within(terrain: Terrain, start: Spot, taken: [Spot], limit: Size) -> Steps {
  claim every tile in 0..spot_count {
    (result[tile] is not none) == is_within(limit, terrain, [start], taken, tile)
  }

  steps = steps_from(terrain, [start], taken: taken, limit: limit)
  prove every tile in 0..spot_count {
    (steps[tile] is not none) == is_within(limit, terrain, [start], taken, tile)
  } by {
    if steps[tile] is some(count) {
      ways.spare_steps_do_no_harm(count, limit, terrain, [start], taken, tile)
    }

    if is_within(limit, terrain, [start], taken, tile) {
      no_way_is_missed(steps, terrain, [start], taken, limit, limit, tile)
    }
  }

  steps
}

// The steps to each tile from the hillside. Floor that has none is cut off.
pub fn steps_from_outside(terrain: Terrain) -> Steps {
  claim every tile in 0..spot_count {
    (result[tile] is not none) == leads_to_daylight(terrain, tile)
  }

  starts = all_spots.filter(spot => terrain[spot] == :outside)
  steps = steps_from(terrain, starts)
  prove every tile in 0..spot_count {
    (steps[tile] is not none) == leads_to_daylight(terrain, tile)
  } by {
    prove every length: Length {
      if is_within(length.count, terrain, starts, [], tile) { steps[tile] is not none }
    } by {
      no_way_is_missed(steps, terrain, starts, [], none, length.count, tile)
    }
  }

  steps
}

// A shortest way to `goal` from where `steps` started, with both ends. It's empty if there's none.
pub fn path_to(steps: Steps, goal: Spot) -> List<Spot> {
  length = steps[goal] else return []
  var path: List<Spot> = [goal]
  for left in reverse 0..length {
    previous = neighbors[path[path.size - 1]].first_where(spot => steps[spot] == left)
    path.push(previous else panic("a tile is always reached from a neighbor"))
  }

  path.reversed()
}
