// Weighs a mouthful against what it would bring down.
import ./cave { Cave }
import ./game { Game, mover_after }
import ./grid { Spot, all_spots, neighbors, spot_count }
import ./ground { Terrain }
import ./herds { ElephantId, Herd }
import ./roof
import ./routes { Steps }

// A pillar that would carry more roof.
pub data Strain { pillar: Spot, before: Int, after: Int, strength: Int }

pub fn Strain.is_too_much(self) -> Bool { @after > @strength }

// What one dig would do if nobody dug again. Roof that's already falling isn't blamed on it.
pub data Forecast {
  block: Spot,
  salt: Int,
  strains: List<Strain>,
  // Each roof tile that would move, and the rock that it would move to.
  shifts: List<(Spot, Spot)>,
  // The tiles that would turn to rubble, and the open floor that the rubble would shut off.
  buried: List<Spot>,
  cut_off: List<Spot>,
  // The open tiles that lead to daylight now, and no longer would.
  tiles_closed: Int,
  // The blocks that would be crushed, or that no elephant could walk up to any more.
  blocks_lost: List<Spot>,
  salt_lost: Int,
  // The elephants that would be in danger, and aren't without the dig.
  caught: List<ElephantId>,
}

// It's none if there's nothing to dig at `block`.
pub fn weigh(game: Game, block: Spot) -> Forecast? {
  claim (result is none) == not game.cave.terrain[block].can_be_dug()

  cave = game.cave
  if not cave.terrain[block].can_be_dug() { return none }
  var dug = cave
  dug.dig(block)

  // Red roof falls before any pillar is judged, so loads are compared once the turn has ended.
  (left, taken) = (at_end_of_turn(cave), at_end_of_turn(dug))

  // A move of a head start isn't one of the night's turns, so what it cracks is amber before those
  // begin. The game's own cave has been cracked already.
  if game.is_in_head_start() { dug.crack() }
  (spared, fallen) = (settled(cave, game), settled(dug, game))
  (way_in, way_left) = (routes.steps_from_outside(spared), routes.steps_from_outside(fallen))
  closed = all_spots.filter(tile => way_in[tile] is not none and way_left[tile] is none)
  buried = all_spots.filter(tile => {
    is_cleared = tile == block and cave.terrain[tile] == :rubble
    fallen[tile] == :rubble and (spared[tile] != :rubble or is_cleared)
  })

  blocks_lost = all_spots.filter(tile => {
    is_shut_away = is_exposed(way_in, tile) and not is_exposed(way_left, tile)
    tile != block and spared[tile].is_pillar() and (fallen[tile] == :rubble or is_shut_away)
  })

  // Only an elephant that some fall reaches can be in danger, and most digs have none.
  reached = herds.everyone.filter(id => way_left[game.elephants[id].spot] is none)

  Forecast {
    block,
    salt: cave.terrain[block].salt,
    strains: strains_between(left, taken),
    shifts: shifts_between(left, taken),
    buried,
    cut_off: closed.filter(tile => fallen[tile] == :floor),
    tiles_closed: closed.size,
    blocks_lost,
    salt_lost: blocks_lost.sum(tile => cave.terrain[tile].salt),
    caught: reached.filter(
      id => is_endangered(game, id, dug) and not is_endangered(game, id, cave)
    ),
  }
}

// A pillar's new load on the scales is the one that it really gets, and it cracks if they say so.
pub proof fn strains_come_true(game: Game, id: ElephantId, block: Spot) {
  claim if game.after(:dig(id, block)) is some(next) and weigh(game, block) is some(forecast) {
    every strain in forecast.strains {
      strain.after == next.cave.loads[strain.pillar]
        and strain.is_too_much() == next.cave.is_overloaded(strain.pillar)
    }
  }
}

// While no roof is marked, a dig that cracks a pillar is never shown as safe.
pub proof fn no_crack_is_a_surprise(game: Game, id: ElephantId, block: Spot, pillar: Spot) {
  claim if game.after(:dig(id, block)) is some(next) and weigh(game, block) is some(forecast) {
    if game.cave.is_calm() and next.cave.is_overloaded(pillar) {
      forecast.strains.any(strain => strain.pillar == pillar and strain.is_too_much())
    }
  }

  cave = game.cave
  if cave.is_calm() and cave.terrain[pillar].is_pillar() {
    roof.rock_is_nearest_to_itself(pillar, cave.supports[pillar])
    prove cave.supports[pillar] == pillar
    prove not cave.is_too_heavy(pillar)
    prove not cave.is_overloaded(pillar)
  }
}

// The pillars that a dig would overload.
pub fn Forecast.cracks(self) -> List<Spot> {
  @strains.filter(strain => strain.is_too_much()).map(strain => strain.pillar)
}

// Whether the roof that's now amber comes down before the night ends.
pub fn will_amber_fall(game: Game) -> Bool {
  tile = game.cave.warnings.find(:cracked) else return false
  not game.is_over() and settled(game.cave, game)[tile] == :rubble
}

// The open floor where an elephant of the herd to move would be in danger.
pub fn unsafe_floor(game: Game) -> List<Spot> {
  if game.is_over() or game.cave.is_calm() { return [] }
  way_left = routes.steps_from_outside(settled_by_last_move(game.cave, game, game.mover()))
  all_spots.filter(tile => game.cave.terrain[tile] == :floor and way_left[tile] is none)
}

// The elephants that would have to back out before their own herd's last move, if they stayed where
// they are and nobody dug again. Backing out any later costs nothing.
pub fn in_danger(game: Game) -> List<ElephantId> {
  // No alarm is raised on a herd's last move, or after it.
  claim every id in result {
    game.turn < 2 * (game.lesson_rounds else 24) - if id < 3 { 2 } else { 1 }
  }

  if game.cave.is_calm() { return [] }
  herds.everyone.filter(id => is_endangered(game, id, game.cave))
}

// Whether an elephant would be in danger if the game had this cave.
fn is_endangered(game: Game, id: ElephantId, cave: Cave) -> Bool {
  ground = settled_by_last_move(cave, game, herds.herd_of(id))
  routes.steps_from_outside(ground)[game.elephants[id].spot] is none
}

fn at_end_of_turn(take cave: Cave) -> Cave {
  cave.end_turn()
  cave
}

// The ground once everything has fallen that has time to before the night ends.
fn settled(take cave: Cave, game: Game) -> Terrain {
  for _ in game.turn..game.last_turn() {
    cave.end_turn()
    if cave.is_calm() or cave.salt_left() == 0 { break }
  }

  cave.terrain
}

// The ground when `herd` makes its last move, or as it is now if the herd has none after this turn.
// That move comes early if a fall crushes the last salt.
fn settled_by_last_move(take cave: Cave, game: Game, herd: Herd) -> Terrain {
  var ground = cave.terrain
  for played in game.turn + 1..game.last_turn() {
    cave.end_turn()
    if cave.salt_left() == 0 { break }
    if mover_after(played) == herd {
      ground = cave.terrain
      if cave.is_calm() { break }
    }
  }

  ground
}

fn is_exposed(way_in: Steps, block: Spot) -> Bool {
  neighbors[block].any(tile => way_in[tile] is not none)
}

fn strains_between(before: Cave, after: Cave) -> List<Strain> {
  // No pillar that the dig would overload is left out.
  claim every pillar in 0..spot_count {
    if after.is_overloaded(pillar) and after.loads[pillar] > before.loads[pillar] {
      result.any(strain => strain.pillar == pillar and strain.is_too_much())
    }
  }

  claim every strain in result {
    strain.after == after.loads[strain.pillar]
      and strain.is_too_much() == after.is_overloaded(strain.pillar)
  }

  var strains = List<Strain>()
  for pillar in 0..spot_count {
    ground = after.terrain[pillar]
    if ground.is_pillar() and after.loads[pillar] > before.loads[pillar] {
      strains.push(Strain {
        pillar,
        before: before.loads[pillar],
        after: after.loads[pillar],
        strength: ground.strength,
      })
    }
  }

  strains
}

fn shifts_between(before: Cave, after: Cave) -> List<(Spot, Spot)> {
  all_spots.filter_map(tile => {
    is_new = not before.terrain[tile].has_roof() or before.supports[tile] != after.supports[tile]
    if after.terrain[tile].has_roof() and is_new { (tile, after.supports[tile]) } else { none }
  })
}
