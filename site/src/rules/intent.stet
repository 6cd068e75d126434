// What a player means by pointing at a tile.
import ./game { Game, Move }
import ./grid { Spot }
import ./herds { ElephantId }

// The elephant that orders go to first, which is the one that was picked for as long as it can act.
pub fn leading(game: Game, picked: ElephantId?) -> ElephantId? {
  if picked is some(id) and game.can_act(id) { return id }
  game.mover().members().first_where(id => game.can_act(id))
}

// The walk or the dig that ends at `spot`. If the leading elephant can't make it, the nearest of
// the others that can does.
pub fn move_to(game: Game, leader: ElephantId?, spot: Spot) -> Move? {
  claim if result is some(move) { game.allows(move) }

  members = game.mover().members()
  for id in members.sorted_by(id => (id != leader, game.reach(id)[spot] else 0)) {
    for move in [Move.dig(id, spot), Move.walk(id, spot)] {
      if game.allows(move) { return move }
    }
  }

  none
}
