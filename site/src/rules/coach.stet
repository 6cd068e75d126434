// Works out whether a lesson's goal can still be met, and how.
//
// No lesson has a head start. But a Game may have one, and the claims here are proved for every
// Game, so each count of the moves that are left includes `head_start_left`.
import ./game { Game, Move, turns_per_round }
import ./ground { Ground }
import ./lessons { Goal }
import ./night { Night }
import ./tembo

// Whether some moves of Ochre's, with Tembo's answers to them, end the night with the goal met.
pub spec fn can_be_met(goal: Goal, game: Game) -> Bool {
  decreases game.head_start_left + game.last_turn() - game.turn

  goal.is_met(game) or any move: Move {
    (game.mover() == :ochre or move == tembo.choose(game))
      and game.after(move) is some(next)
      and can_be_met(goal, next)
  }
}

fn is_in_reach(goal: Goal, game: Game) -> Bool {
  claim result == can_be_met(goal, game)

  if game.is_over() { goal.is_met(game) } else { hint(goal, game) is not none }
}

// A move after which the goal can still be met. Of several, it's the one that feeds most.
pub fn hint(goal: Goal, game: Game) -> Move? {
  claim (result is not none) == (not game.is_over() and can_be_met(goal, game))
  claim if result is some(move) { game.after(move) is some(next) and can_be_met(goal, next) }

  moves = if game.mover() == :ochre { game.moves() } else { [tembo.choose(game)] }
  richest_first = moves.sorted_by(move => -game.mouthful(move))
  for tried, move in richest_first {
    invariant every earlier in richest_first[..tried] {
      not (game.after(earlier) is some(next) and can_be_met(goal, next))
    }

    if keeps_in_reach(goal, game, move) { return move }
  }

  prove every move: Move {
    if (game.mover() == :ochre or move == tembo.choose(game)) and game.after(move) is some(next) {
      not can_be_met(goal, next)
    }
  }

  none
}

fn keeps_in_reach(goal: Goal, game: Game, move: Move) -> Bool {
  claim result == (game.after(move) is some(next) and can_be_met(goal, next))

  // Leaving out the moves that can't feed enough is what makes the search quick.
  at_best = game.fed(:ochre) + game.mouthful(move) + most_to_eat_later(game)
  prove if game.after(move) is some(next) and can_be_met(goal, next) {
    could_feed_enough(goal, next)
  } by {
    if game.after(move) is some(next) { no_way_is_left_out(goal, next) }
  }

  at_best >= salt_needed(goal, game) and game.after(move) is some(next) and is_in_reach(goal, next)
}

// A goal can't be met unless rose salt on each of Ochre's turns would be enough.
proof fn no_way_is_left_out(goal: Goal, game: Game) {
  decreases game.head_start_left + game.last_turn() - game.turn
  claim if can_be_met(goal, game) { could_feed_enough(goal, game) }

  prove every move: Move {
    if game.after(move) is some(next) and can_be_met(goal, next) { could_feed_enough(goal, game) }
  } by {
    if game.after(move) is some(next) { no_way_is_left_out(goal, next) }
  }
}

spec fn could_feed_enough(goal: Goal, game: Game) -> Bool {
  game.fed(:ochre) + (game.head_start_left + (game.last_turn() - game.turn) / 2) * 6 >= match goal {
    :eat(salt) => salt
    :outfeed_slate => game.fed(:slate) + 1
  }
}

// The most that Ochre could eat after this turn. The night's very last is Slate's.
fn most_to_eat_later(game: Game) -> Int {
  turns = game.head_start_left + (game.last_turn() - game.turn - 1) / turns_per_round
  turns * Ground.rose_salt.salt
}

// Ochre can't meet the goal with less.
fn salt_needed(goal: Goal, game: Game) -> Int {
  match goal {
    :eat(salt) => salt
    :outfeed_slate => game.fed(:slate) + 1
  }
}

// The last round at whose start the goal could still be met. It's none for as long as it still can.
pub fn slipped_in(goal: Goal, night: Night) -> Int? {
  claim if can_be_met(goal, night.game) {
    result is none
  } else {
    result
      == night.turns
        .last_where(turn => turn.before.turn % 2 == 0 and can_be_met(goal, turn.before))?.before
        .round()
  }

  if is_in_reach(goal, night.game) { return none }
  last_chance = try night.turns.last_where(turn => {
    turn.before.mover() == :ochre and is_in_reach(goal, turn.before)
  })

  last_chance.before.round()
}

// Only a person's own move can lose a lesson. So if each of those is a hint, the goal is still in
// reach when the night ends, and that means that it's met.
pub proof fn hints_are_enough(night: Night) {
  claim if night.kind is :lesson(lesson) and can_be_met(lesson.goal, night.game) {
    if night.game.is_over() {
      lesson.goal.is_met(night.game)
    } else if not night.needs_a_person() and night.automatic_move() returns automatic {
      automatic is some(move)
        and if night.game.after(move) returns outcome {
          outcome is some(next) and can_be_met(lesson.goal, next)
        }
    }
  }
}
