// Makes up a cave from a number. Water has worn it out of solid salt a tile at a time, the same on
// both sides, and has left standing whatever the roof couldn't spare.
import random { Rng }
import ./cave { Cave }
import ./grid { Spot, all_spots, column, columns, mirrored, neighbors, row, rows, spot_count }
import ./ground { Ground, Terrain }
import ./routes

const front_wall = rows - 2
const tiles_to_wear = 23
const attempts = 600

// The terrain, and where the three ochre elephants start.
pub fn generate(seed: Int) -> (Terrain, List<Spot>) {
  var rng = random.new(seed)
  var cave = Cave(solid_salt(edit rng))
  var worn = all_spots.filter(spot => is_on_left(spot) and cave.terrain[spot] == :floor)
  for _ in 0..attempts {
    if worn.size == tiles_to_wear + 3 { break }

    // Going on from a recent tile makes winding passages, and not one round hall.
    reach = if rng.chance(0.7) { 3 } else { worn.size }
    from = worn[worn.size - 1 - rng.below(reach)]
    blocks = neighbors[from].filter(spot => is_on_left(spot) and cave.terrain[spot].is_pillar())
    block = rng.choice(blocks) else continue
    if widens_a_passage(cave.terrain, block) and rng.chance(0.9) { continue }
    cave = without(copy cave, block) else continue
    worn.push(block)
  }

  (cave.terrain, spread_out(cave.terrain, worn))
}

fn is_on_left(spot: Spot) -> Bool { column(spot) < columns / 2 }

fn solid_salt(edit rng: Rng) -> Terrain {
  var terrain: Terrain = List.filled(spot_count, Ground.bedrock)
  for spot in all_spots.filter(is_on_left) {
    ground = first_ground(column(spot), row(spot), edit rng)
    terrain[spot] = ground
    terrain[mirrored(spot)] = ground
  }

  terrain
}

fn first_ground(x: Int, y: Int, edit rng: Rng) -> Ground {
  if y > front_wall { return :outside }
  if y == front_wall {
    return if 2 <= x <= 4 { :floor } else { :bedrock }
  }

  if x == 0 or y == 0 or (x == 1 and (y == 1 or y == front_wall - 1)) { return :bedrock }

  // The salt gets richer toward the back.
  richness = rng.below(10) + front_wall - y
  if richness >= 13 { :rose_salt } else if richness >= 9 { :white_salt } else { :gray_salt }
}

// Whether opening a block would make a square of four open tiles. Too many leave no pillars.
fn widens_a_passage(terrain: Terrain, block: Spot) -> Bool {
  [-1, 1].any(across => {
    [-columns, columns].any(down => {
      [across, down, across + down].all(step => terrain[block + step] == :floor)
    })
  })
}

// The cave with a block and its mirror image gone, if the roof can stand that.
fn without(take cave: Cave, block: Spot) -> Cave? {
  for spot in [block, mirrored(block)] {
    if cave.terrain[spot].is_pillar() { cave.dig(spot) }
  }

  if all_spots.any(rock => cave.is_overloaded(rock)) { none } else { cave }
}

// The herd starts strung out along the way in, with its leader about halfway.
fn spread_out(terrain: Terrain, floor: [Spot]) -> List<Spot> {
  steps = routes.steps_from_outside(terrain)
  inward = floor.sorted_by(spot => steps[spot] else 0)
  [inward[inward.size * 2 / 3], inward[inward.size / 3], inward[0]]
}
