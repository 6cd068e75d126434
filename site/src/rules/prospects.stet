// The opponent's sense of how a game stands: the salt that each herd has eaten, and the salt that
// it could still get to once the cracked roof has come down.
import ./game { Game, rounds_of_rest, stride, turns_per_round }
import ./grid { Spot, all_spots, neighbors, spot_count }
import ./ground { Terrain }
import ./herds { ElephantId, Herd }
import ./routes

// Salt that is further off, later in the queue or nearer the other herd counts for less.
const worth_after_a_turn = 0.6
const worth_after_a_mouthful = 0.7
const worth_if_contested = 0.6
const cost_of_fleeing = 1.5

// Salt that's further off than this many steps isn't worth planning for.
const horizon = 5 * stride

// How far ahead `herd` is, in salt.
pub fn appraise(game: Game, herd: Herd) -> F64 {
  lead = F64(game.fed(herd) - game.fed(herd.rival()))
  if game.is_over() { return lead }

  (ours, theirs) = (prospect_of(game, herd), prospect_of(game, herd.rival()))
  lead
    - cost_of_fleeing * F64(ours.fleeing - theirs.fleeing)
    + menu(game, ours.terrain, herd, ours.turns, theirs.turns)
    - menu(game, theirs.terrain, herd.rival(), theirs.turns, ours.turns)
}

// The ground that a herd has to reckon with, how many of its elephants that would catch, and its
// turns to each block.
data Prospect { terrain: Terrain, fleeing: Int, turns: List<Int> }

fn prospect_of(game: Game, herd: Herd) -> Prospect {
  terrain = ground_at_last_move(game, herd)
  threatened = threatened_in(game, terrain, herd)
  turns = turns_to_each_block(game, terrain, herd, threatened)
  Prospect { terrain, fleeing: threatened.size, turns }
}

// Roof that falls after a herd's last move costs it nothing, so that's left standing.
//
// This isn't `settled_by_last_move` in forecast.stet, which plays the falls out. It drops only the
// roof that's marked now, so it leaves out the later cracks that a fall causes, and a night that
// ends early with the last salt. Using that one here would change the opponent's moves and Hint's.
fn ground_at_last_move(game: Game, herd: Herd) -> Terrain {
  moves_before = game.last_turn() - game.turn - (if herd == :ochre { 2 } else { 1 })
  List.filled_by(spot_count, tile => {
    match game.cave.warnings[tile] {
      :sagging if moves_before >= 1 => :rubble
      :cracked if moves_before >= 2 => :rubble
      else => game.cave.terrain[tile]
    }
  })
}

fn threatened_in(game: Game, terrain: Terrain, herd: Herd) -> List<ElephantId> {
  if game.cave.is_calm() { return [] }
  way_in = routes.steps_from_outside(terrain)
  herd.members().filter(id => way_in[game.elephants[id].spot] is none)
}

// What the blocks within a herd's reach are worth to it. It can only eat one at a time, so the best
// counts for most, and only as many count as it has turns.
fn menu(game: Game, terrain: Terrain, herd: Herd, ours: [Int], theirs: [Int]) -> F64 {
  is_next = game.mover() == herd
  turns_left = (game.last_turn() - game.turn + (if is_next { 1 } else { 0 })) / turns_per_round
  var dishes = List<F64>()
  for block in all_spots {
    if not terrain[block].is_pillar() or ours[block] >= turns_left { continue }
    is_first = ours[block] < theirs[block] or (ours[block] == theirs[block] and is_next)
    share = if is_first { 1.0 } else { worth_if_contested }
    dishes.push(F64(terrain[block].salt) * share * worth_after_a_turn.pow(F64(ours[block])))
  }

  dishes.sort_with((a, b) => a > b)
  var total = 0.0, weight = 1.0
  for dish in dishes[..min(dishes.size, turns_left)] {
    weight *= worth_after_a_mouthful
    total += dish * weight
  }

  total
}

// For each block, the turns that the herd would spend on getting beside it. It may dig its way.
fn turns_to_each_block(
  game: Game,
  terrain: Terrain,
  herd: Herd,
  threatened: [ElephantId],
) -> List<Int> {
  var turns = List.filled(spot_count, game.last_turn())
  var is_reached = List.filled(spot_count, false)

  // `arrivals[n]` has the tiles that take the time of n steps to get to.
  var arrivals = List.filled(horizon + 1, List<Spot>())
  for id in herd.members() {
    (spot, delay) = setting_out(game, id, threatened.has(id))
    arrivals[delay * stride].push(spot)
  }

  for steps in 0..=horizon {
    while arrivals[steps].pop() is some(spot) {
      if is_reached[spot] { continue }
      is_reached[spot] = true
      turn = steps.ceil_div(stride)
      for next in neighbors[spot] {
        turns[next] = min(turns[next], turn)
        arrival = if terrain[next] == :floor { steps + 1 } else { (turn + 1) * stride + 1 }
        is_passable = terrain[next] == :floor or terrain[next].can_be_dug()
        if is_passable and not is_reached[next] and arrival <= horizon {
          arrivals[arrival].push(next)
        }
      }
    }
  }

  turns
}

// Where an elephant can next set out from, and how many of its herd's turns will have gone by.
fn setting_out(game: Game, id: ElephantId, is_threatened: Bool) -> (Spot, Int) {
  elephant = game.elephants[id]
  if not is_threatened {
    return (elephant.spot, max(elephant.rests_until - game.turn, 0) / turns_per_round)
  }

  can_flee = herds.herd_of(id) == game.mover() or not game.cave.warnings.has(:sagging)
  if can_flee { (elephant.spot, 1) } else { (herds.home(id), rounds_of_rest) }
}
