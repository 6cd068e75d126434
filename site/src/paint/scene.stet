// Paints one frame, layer by layer.
import ../rules/cave { Cave }
import ../rules/forecast { Forecast }
import ../rules/game { Game, Move }
import ../rules/grid { Spot }
import ../rules/ground { Terrain }
import ../rules/herds { ElephantId }
import ./easel { Easel }
import ./effects
import ./elephant { Pose }
import ./forecast_marks
import ./herd_poses
import ./move_marks
import ./playback { Playback }
import ./roof_marks
import ./shapes { Pen }
import ./space { center }

// Everything that's shown, apart from what moves by itself.
pub data Scene {
  game: Game,
  moves: List<Move>,
  playback: Playback?,
  facings: List<F64>,
  unsafe_floor: List<Spot>,
  in_danger: List<ElephantId>,
  leader: ElephantId?,
  aim: Spot?,
  offer: Move?,
  forecast: Forecast?,
  shows_roof: Bool,
}

// A time since the last move by which all its dust has settled.
pub const long_ago = 1000.0

pub fn paint(edit easel: Easel, scene: Scene, seconds: F64, since_move: F64) {
  dawn = F64(scene.game.turn) / F64(scene.game.last_turn())
  tremor = scene.playback.map(playback => effects.tremor(playback, since_move)) else 0.0
  if scene.playback is some(playback) and since_move < playback.ends() {
    easel.begin(playback.terrain_at(since_move), dawn, tremor)
    paint_action(easel.pen, scene, playback, seconds, since_move)
  } else {
    easel.begin(scene.game.cave.terrain, dawn, tremor)
    paint_position(easel.pen, scene, seconds)
  }

  if scene.playback is some(playback) { effects.paint_turn(easel.pen, playback, since_move) }
}

// The last turn, partway through.
fn paint_action(pen: Pen, scene: Scene, playback: Playback, seconds: F64, time: F64) {
  before = playback.turn.before
  roof_marks.paint_warnings(pen, before.cave, seconds)
  if scene.shows_roof { roof_marks.paint_all_threads(pen, before.cave) }
  paint_gauges(pen, before.cave, playback.terrain_at(time))
  for id in herds.everyone {
    standing = herd_poses.at_rest(before, id, scene.facings[id], seconds)
    has_arrived = playback.turn.move.elephant() == id and time >= playback.move_ends()
    at = if has_arrived { center(scene.game.elephants[id].spot) } else { standing.at }
    elephant.paint(pen, id, herd_poses.during(playback, id, Pose { ..standing, at }, time))
  }
}

// The game as it stands, with whatever helps to choose the next move.
fn paint_position(pen: Pen, scene: Scene, seconds: F64) {
  game = scene.game
  effects.paint_glints(pen, game.cave.terrain, seconds)
  roof_marks.paint_warnings(pen, game.cave, seconds)
  if scene.shows_roof { roof_marks.paint_all_threads(pen, game.cave) }
  if scene.forecast is some(forecast) { forecast_marks.paint_losses(pen, forecast) }
  paint_move_marks(pen, scene)
  paint_gauges(pen, game.cave, game.cave.terrain)
  for id in herds.everyone {
    pose = herd_poses.at_rest(game, id, scene.facings[id], seconds)
    elephant.paint(pen, id, pose)
    if pose.is_asleep { effects.paint_snore(pen, pose.at, seconds) }
    if scene.in_danger.has(id) { roof_marks.paint_alarm(pen, pose.at.plus(0.0, -46.0)) }
  }

  if scene.forecast is some(forecast) { forecast_marks.paint_shifts(pen, forecast) }
}

fn paint_move_marks(pen: Pen, scene: Scene) {
  if scene.leader is some(leader) {
    move_marks.paint_walks(pen, scene.game, leader, scene.moves, scene.unsafe_floor)
    move_marks.paint_digs(pen, scene.game, scene.moves)
  }

  if scene.offer is some(:walk(id, goal)) { move_marks.paint_route(pen, scene.game, id, goal) }
  aim = scene.aim else return
  move_marks.paint_aim(pen, aim)
  cave = scene.game.cave
  if cave.terrain[aim] == :floor and scene.offer is none {
    roof_marks.paint_thread(pen, aim, cave.supports[aim], "#bff0d4", 4.0)
  }
}

fn paint_gauges(pen: Pen, cave: Cave, shown: Terrain) {
  for spot, ground in shown {
    if ground.is_pillar() {
      roof_marks.paint_gauge(pen, spot, cave.loads[spot], ground.strength)
    }
  }
}
