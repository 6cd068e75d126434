// Paints one frame, layer by layer.
import ../rules/forecast { Forecast }
import ../rules/game { Game, Move, last_turn }
import ../rules/grid { Spot }
import ../rules/herds { ElephantId }
import ./easel { Easel }
import ./elephant { Pose }
import ./hints
import ./outlook
import ./roof_marks
import ./shapes { Pen }
import ./space { center }

// Everything that's shown, apart from what moves by itself.
pub data Scene {
  game: Game,
  moves: List<Move>,
  in_danger: List<ElephantId>,
  leader: ElephantId?,
  aim: Spot?,
  offer: Move?,
  outlook: Forecast?,
  shows_roof: Bool,
}

pub fn paint(edit easel: Easel, scene: Scene, seconds: F64) {
  game = scene.game
  easel.begin(game.cave.terrain, F64(game.turn) / F64(last_turn))
  pen = easel.pen
  roof_marks.paint_warnings(pen, game.cave, seconds)
  if scene.shows_roof { roof_marks.paint_all_threads(pen, game.cave) }
  if scene.outlook is some(forecast) { outlook.paint_losses(pen, forecast) }
  paint_hints(pen, scene)
  paint_gauges(pen, game)
  for id in herds.everyone {
    facing = if herds.herd_of(id) == :ochre { 1.0 } else { -1.0 }
    at = center(game.elephants[id].spot)
    elephant.paint(pen, id, Pose { at, facing })
    if scene.in_danger.has(id) { roof_marks.paint_alarm(pen, at.plus(0.0, -46.0)) }
  }

  if scene.outlook is some(forecast) { outlook.paint_shifts(pen, forecast) }
}

fn paint_hints(pen: Pen, scene: Scene) {
  if scene.leader is some(leader) {
    hints.paint_walks(pen, scene.game, leader, scene.moves)
    hints.paint_digs(pen, scene.game, scene.moves)
  }

  if scene.offer is some(:walk(id, goal)) { hints.paint_route(pen, scene.game, id, goal) }
  aim = scene.aim else return
  hints.paint_aim(pen, aim)
  cave = scene.game.cave
  if cave.terrain[aim] == :floor and scene.offer is none {
    roof_marks.paint_thread(pen, aim, cave.supports[aim], "#bff0d4", 4.0)
  }
}

fn paint_gauges(pen: Pen, game: Game) {
  for spot, ground in game.cave.terrain {
    if ground.is_pillar() {
      roof_marks.paint_gauge(pen, spot, game.cave.loads[spot], ground.strength)
    }
  }
}
