// The marks that show a player what they can do.
import browser
import ../rules/game { Game, Move }
import ../rules/grid { Spot }
import ../rules/herds { ElephantId }
import ../rules/routes
import ./elephant { hide }
import ./shapes { Pen, disc, glow, line, outline, oval, slab }
import ./space { center }

const clear = "rgb(0 0 0 / 0)"

// A ring round the leading elephant, and a dot wherever it can walk. A dot is red if it isn't safe.
pub fn paint_walks(pen: Pen, game: Game, leader: ElephantId, moves: [Move], unsafe_floor: [Spot]) {
  color = hide(game.mover()).light
  feet = center(game.elephants[leader].spot).plus(0.0, 30.0)
  glow(pen, feet.plus(0.0, -25.0), 80.0, "255 240 210", 0.3)
  oval(pen, feet, 46.0, 16.0, clear)
  outline(pen, color, 4.0)
  for move in moves {
    if move is :walk(id, goal) and id == leader {
      disc(pen, center(goal), 9.0, if unsafe_floor.has(goal) { "#f0301c" } else { color })
      outline(pen, "rgb(20 10 10 / 0.6)", 2.5)
    }
  }
}

// Brackets round each block that the herd can dig.
pub fn paint_digs(pen: Pen, game: Game, moves: [Move]) {
  for move in moves {
    :dig(_, block) = move else continue
    for (x, y) in [(-1.0, -1.0), (1.0, -1.0), (1.0, 1.0), (-1.0, 1.0)] {
      corner = center(block).plus(x * 46.0, y * 46.0)
      bracket = [corner.plus(-x * 15.0, 0.0), corner, corner.plus(0.0, -y * 15.0)]
      line(pen, bracket, "rgb(20 10 10 / 0.7)", 8.0)
      line(pen, bracket, hide(game.mover()).light, 4.0)
    }
  }
}

// The way that a walk would go.
pub fn paint_route(pen: Pen, game: Game, id: ElephantId, goal: Spot) {
  color = hide(game.mover()).light
  line(pen, routes.path_to(game.reach(id), goal).map(center), color, 6.0)
  disc(pen, center(goal), 15.0, color)
}

pub fn paint_aim(pen: Pen, spot: Spot) {
  slab(pen, center(spot), 100.0, 100.0, 14.0, "rgb(255 255 255 / 0.07)")
  outline(pen, "rgb(255 255 255 / 0.9)", 3.5)
}
