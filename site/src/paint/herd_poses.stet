// Where each elephant is at a given moment, and how it stands.
import math { pi }
import ../rules/game { Game }
import ../rules/grid { Spot, column }
import ../rules/herds { ElephantId }
import ../rules/night { Turn }
import ./elephant { Pose }
import ./playback { Playback, time_to_back_out }
import ./space { center }

// Each elephant faces the way that it last walked or dug, and at first toward the middle.
pub fn facings(turns: [Turn]) -> List<F64> {
  var found = herds.everyone.map(id => if herds.herd_of(id) == :ochre { 1.0 } else { -1.0 })
  for turn in turns {
    if turn.move is :walk(id, spot) | :dig(id, spot) {
      found[id] = facing_from(turn.before.elephants[id].spot, spot) else found[id]
    }
  }

  found
}

fn facing_from(from: Spot, to: Spot) -> F64? {
  if column(to) == column(from) { none } else if column(to) > column(from) { 1.0 } else { -1.0 }
}

pub fn at_rest(game: Game, id: ElephantId, facing: F64, seconds: F64) -> Pose {
  beat = seconds + F64(id) * 1.9
  Pose {
    at: center(game.elephants[id].spot),
    facing,
    curl: 0.08 + 0.12 * (beat * 1.1).sin(),
    flap: (beat * 1.7).sin(),
    is_asleep: game.elephants[id].is_sleeper or (game.is_resting(id) and not game.is_over()),
  }
}

// How `standing` changes while the turn is acted out.
pub fn during(playback: Playback, id: ElephantId, standing: Pose, time: F64) -> Pose {
  move_ends = playback.move_ends()
  if time < move_ends {
    if playback.turn.move is :walk(walker, _) and walker == id {
      return walking(standing, playback.route, time / move_ends, 1.0)
    }

    if playback.turn.move is :dig(digger, block) and digger == id {
      return digging(standing, block, time / move_ends)
    }
  }

  retreat = playback.retreats.first_where(retreat => retreat.elephant == id) else return standing
  share = ((time - move_ends) / time_to_back_out).clamp(0.0, 1.0)
  Pose { ..walking(standing, retreat.route, share, -1.0), curl: 1.0 }
}

// `gear` is 1 for going forward, and -1 for backing up.
fn walking(standing: Pose, route: [Spot], share: F64, gear: F64) -> Pose {
  if route.size < 2 { return standing }
  steps = share * F64(route.size - 1)
  leg = steps.floor().to_int_clamped(0, route.size - 2)
  (from, to) = (route[leg], route[leg + 1])
  Pose {
    ..standing,
    at: center(from).toward(center(to), steps - F64(leg)),
    facing: facing_from(from, to).map(facing => facing * gear) else standing.facing,
    gait: (steps * 2.0 * pi).sin(),
  }
}

fn digging(standing: Pose, block: Spot, share: F64) -> Pose {
  lean = (share * pi).sin()
  scrape = (share * 6.0 * pi).sin()
  Pose {
    ..standing,
    at: standing.at.toward(center(block), lean * (0.27 + 0.06 * scrape)),
    curl: lean * (0.6 + 0.3 * scrape),
    flap: scrape,
  }
}
