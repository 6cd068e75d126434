// Chooses the computer's moves. At every level it tries each move on a copy of the game, so it has
// the new load on every pillar in front of it before it decides to dig.
import json { Json }
import random
import ./game { Game, Move }
import ./herds { Herd }
import ./prospects

// `depth` is how many turns it looks ahead, and `whim` is the most salt that it may misjudge by.
pub table Level | label: Str  | blurb: Str                                   | depth: Int  | whim: F64 {
  calf          | "Calf"      | "Checks the roof, but is easily distracted." | 1           | 3.0
  bull          | "Bull"      | "Thinks about your reply."                   | 2           | 0.8
  matriarch     | "Matriarch" | "Plans two rounds ahead, and will drop a roof on you." | 4 | 0.0
}

pub Level is Json

// How many of the most promising moves are followed up, at the first turn and at later ones.
const first_breadth = 8
const later_breadth = 3
const unbounded = 1e9

// A move, the game that it leads to, and what that's worth to the herd that makes it.
pub data Trial { move: Move, outcome: Game, worth: F64 }

// It's none once the game is over. The same game always gets the same answer.
pub fn choose(game: Game, level: Level) -> Trial? {
  // The move is legal, and was judged by the cave as the move really leaves it.
  claim if result is some(trial) { game.after(trial.move) == trial.outcome }

  // It always finds a move.
  claim (result is none) == game.is_over()

  var rng = random.new(game.turn + 1000 * game.cave.salt_left())
  var best: Trial? = none
  for trial in shortlist(game, first_breadth) {
    to_beat = best?.worth else -unbounded
    worth = follow_up(trial, game.mover(), level.depth - 1, to_beat - level.whim, unbounded)
      + level.whim * rng.float()
    if best is none or worth > to_beat { best = Trial { ..trial, worth } }
  }

  best
}

// The moves that look best at a glance, with the best first.
fn shortlist(game: Game, breadth: Size) -> List<Trial> {
  claim every trial in result {
    game.after(trial.move) == trial.outcome
      and identical(trial.worth, prospects.appraise(trial.outcome, game.mover()))
  }

  claim if breadth > 0 { result.is_empty() == game.is_over() }

  var trials = List<Trial>()
  for move in game.moves() {
    outcome = game.after(move) else panic("a listed move is allowed")
    worth = prospects.appraise(outcome, game.mover())
    trials.push(Trial { move, outcome, worth })
  }

  trials.sort_with((a, b) => a.worth > b.worth)
  trials.truncate(breadth)
  trials
}

// What a move of `herd`'s is worth to it after `depth` more turns of good play. This is alpha-beta
// search, so an answer outside `floor` and `ceiling` is only a bound.
fn follow_up(trial: Trial, herd: Herd, depth: Int, floor: F64, ceiling: F64) -> F64 {
  if depth == 0 or trial.outcome.is_over() { return trial.worth }

  // After a move of a head start, the next is the same herd's.
  if trial.outcome.mover() == herd {
    var best = floor
    for next in shortlist(trial.outcome, later_breadth) {
      best = max(best, follow_up(next, herd, depth - 1, best, ceiling))
    }

    return best
  }

  var worst = ceiling
  for reply in shortlist(trial.outcome, later_breadth) {
    worst = min(worst, -follow_up(reply, herd.rival(), depth - 1, -worst, -floor))
    if worst <= floor { break }
  }

  worst
}
