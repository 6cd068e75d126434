// Paints one frame, layer by layer.
import ../rules/game { Game, Move, last_turn }
import ../rules/grid { Spot }
import ../rules/herds { ElephantId }
import ./easel { Easel }
import ./elephant { Pose }
import ./hints
import ./space { center }

// Everything that's shown, apart from what moves by itself.
pub data Scene { game: Game, moves: List<Move>, leader: ElephantId?, aim: Spot?, offer: Move? }

pub fn paint(edit easel: Easel, scene: Scene) {
  game = scene.game
  easel.begin(game.cave.terrain, F64(game.turn) / F64(last_turn))
  pen = easel.pen
  if scene.leader is some(leader) {
    hints.paint_walks(pen, game, leader, scene.moves)
    hints.paint_digs(pen, game, scene.moves)
  }

  if scene.offer is some(:walk(id, goal)) { hints.paint_route(pen, game, id, goal) }
  if scene.aim is some(aim) { hints.paint_aim(pen, aim) }
  for id in herds.everyone {
    facing = if herds.herd_of(id) == :ochre { 1.0 } else { -1.0 }
    elephant.paint(pen, id, Pose { at: center(game.elephants[id].spot), facing })
  }
}
