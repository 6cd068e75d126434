// Ways through the cave, over open floor.
import ./grid { Spot, all_spots, neighbors, spot_count }
import ./ground { Terrain }

// For each tile, the fewest steps that lead to it, or none if it can't be reached.
pub type Steps = List<Int?> where it.size == spot_count

// Spreads out from `starts` for up to `limit` steps, and never onto a tile in `taken`.
pub fn steps_from(
  terrain: Terrain,
  starts: [Spot],
  taken: [Spot] = [],
  limit: Int = spot_count,
) -> Steps {
  var steps: Steps = List.filled(spot_count, none)
  var queue = Deque<(Spot, Int)>()
  for start in starts {
    steps[start] = 0
    queue.push_back((start, 0))
  }

  while queue.pop_front() is some((spot, so_far)) {
    if so_far == limit { continue }
    for next in neighbors[spot] {
      if terrain[next] == :floor and steps[next] is none and not taken.has(next) {
        steps[next] = so_far + 1
        queue.push_back((next, so_far + 1))
      }
    }
  }

  steps
}

// The steps to each tile from the hillside. Floor that has none is cut off.
pub fn steps_from_outside(terrain: Terrain) -> Steps {
  steps_from(terrain, all_spots.filter(spot => terrain[spot] == :outside))
}

// A shortest way to `goal` from where `steps` started, with both ends. It's empty if there's none.
pub fn path_to(steps: Steps, goal: Spot) -> List<Spot> {
  length = steps[goal] else return []
  var path: List<Spot> = [goal]
  for left in reverse 0..length {
    previous = neighbors[path[path.size - 1]].first_where(spot => steps[spot] == left)
    path.push(previous else panic("a tile is always reached from a neighbor"))
  }

  path.reversed()
}
