// How Slate plays in a lesson.
import ./forecast
import ./game { Game, Move }
import ./grid { Spot, neighbors, spot_count }
import ./herds

// Whether Tembo can eat salt at `block`, and the scales wouldn't say that he must get clear.
fn dares(game: Game, block: Spot) -> Bool {
  game.cave.terrain[block].is_pillar()
    and game.allows(:dig(herds.tembo, block))
    and forecast.weigh(game, block) is some(forecast)
    and not forecast.caught.has(herds.tembo)
}

// Tiles are counted from the back left, so the lower of two is the deeper, or else the left one.
pub fn choose(game: Game) -> Move {
  claim match result {
    :walk(_, _) => false
    :wait => every block in 0..spot_count { not dares(game, block) }
    :dig(id, block) => id == herds.tembo and dares(game, block) and every other in 0..spot_count {
      (his, passed_up) = (game.cave.terrain[block].salt, game.cave.terrain[other].salt)
      if dares(game, other) { his > passed_up or (his == passed_up and block <= other) }
    }
  }

  blocks = neighbors[game.elephants[herds.tembo].spot].filter(block => dares(game, block))
  prove every block in 0..spot_count { blocks.has(block) == dares(game, block) } by {
    grid.neighbors_are_adjacent(game.elephants[herds.tembo].spot, block)
  }

  best = blocks.min_by(block => (-game.cave.terrain[block].salt, block)) else return :wait
  :dig(herds.tembo, best)
}
