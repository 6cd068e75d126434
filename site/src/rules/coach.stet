// Works out whether a lesson's goal can still be met, and how.
import ./game { Game, Move, turns_per_round }
import ./ground { Ground }
import ./lessons { Goal }
import ./night { Night }
import ./tembo

// Whether some moves of Ochre's, with Tembo's answers to them, end the night with the goal met.
pub spec fn can_be_met(goal: Goal, game: Game) -> Bool {
  decreases game.last_turn() - game.turn

  goal.is_met(game) or any move: Move {
    (game.mover() == :ochre or move == tembo.choose(game))
      and game.after(move) is some(next)
      and can_be_met(goal, next)
  }
}

fn is_in_reach(goal: Goal, game: Game) -> Bool {
  claim result == can_be_met(goal, game)

  if game.is_over() { goal.is_met(game) } else { hint(goal, game) is not none }
}

// A move after which the goal can still be met. Of several, it's the one that feeds most.
pub fn hint(goal: Goal, game: Game) -> Move? {
  claim (result is not none) == (not game.is_over() and can_be_met(goal, game))
  claim if result is some(move) { game.after(move) is some(next) and can_be_met(goal, next) }

  moves = if game.mover() == :ochre { game.moves() } else { [tembo.choose(game)] }
  for move in moves.sorted_by(move => -game.mouthful(move)) {
    // Leaving out the moves that can't feed enough is what makes the search quick.
    at_best = game.fed(:ochre) + game.mouthful(move) + most_to_eat(game.last_turn() - game.turn - 1)
    if at_best < salt_needed(goal, game) { continue }
    if game.after(move) is some(next) and is_in_reach(goal, next) { return move }
  }

  none
}

// The most that Ochre could eat in the night's last turns. The very last is Slate's.
fn most_to_eat(turns: Int) -> Int { turns / turns_per_round * Ground.rose_salt.salt }

// Ochre can't meet the goal with less.
fn salt_needed(goal: Goal, game: Game) -> Int {
  match goal {
    :eat(salt) => salt
    :outfeed_slate => game.fed(:slate) + 1
  }
}

// The last round at whose start the goal could still be met. It's none for as long as it still can.
pub fn slipped_in(goal: Goal, night: Night) -> Int? {
  claim if can_be_met(goal, night.game) { result is none }

  if is_in_reach(goal, night.game) { return none }
  last_chance = try night.turns.last_where(turn => {
    turn.before.mover() == :ochre and is_in_reach(goal, turn.before)
  })

  last_chance.before.round()
}
