// What README.md promises about the moves of any game. None of this runs, and none of it is just a
// step in another proof. Its other promises are claims on the types and functions that keep them.
import ./game { Game, Move, no_move_shuts_in }
import ./grid { Spot }
import ./herds { ElephantId, Herd }

// Nothing collapses without a full round of warning. If a tile is buried by a move, then it was
// marked while that move was chosen, and also while the other herd chose the move before.
pub proof fn each_herd_is_warned(game: Game, first: Move, second: Move, tile: Spot) {
  claim if game.after(first) is some(middle) and middle.after(second) is some(last) {
    if last.cave.terrain[tile] == :rubble and middle.cave.terrain[tile] != :rubble {
      game.cave.is_warned(tile) and middle.cave.is_warned(tile) and game.mover() != middle.mover()
    }
  }
}

// Slate can't get clear in a head start, so nothing falls or turns red, and no elephant backs out.
pub proof fn nothing_falls_in_a_head_start(game: Game, move: Move, tile: Spot, id: ElephantId) {
  claim if game.head_start_left > 0 and game.after(move) is some(next) {
    not next.cave.warnings.has(:sagging)
      and (if next.cave.terrain[tile] == :rubble { game.cave.terrain[tile] == :rubble })
      and next.elephants[id] == game.left_by(move, id)
  }

  if game.head_start_left > 0 and game.after(move) is some(next) {
    no_move_shuts_in(game, move, next.cave.terrain, id)
  }
}

// A warning is never missing or idle. Every tile on an overloaded pillar is marked, and each move
// of a round takes a mark one stage on, whatever the move is. In a head start it stays amber.
pub proof fn overloaded_roof_falls(game: Game, move: Move, tile: Spot) {
  claim if game.after(move) is some(next) {
    cave = next.cave
    (if cave.terrain[tile].has_roof() and cave.is_overloaded(cave.supports[tile]) {
      cave.is_warned(tile)
    })
      and (if game.cave.warnings[tile] == :cracked {
        cave.warnings[tile] == if game.head_start_left > 0 { :cracked } else { :sagging }
      })
      and (if game.cave.warnings[tile] == :sagging { cave.terrain[tile] == :rubble })
  }
}

// A sound tile is marked only if its pillar is overloaded, and its mark then starts as amber.
pub proof fn marks_have_a_cause(game: Game, move: Move, tile: Spot) {
  claim if game.after(move) is some(next) and game.cave.warnings[tile] != :cracked {
    next.cave.warnings[tile] == if next.cave.is_too_heavy(tile) { :cracked } else { :sound }
  }
}

// Only the end of the night stops a mark. Until then there's always a move, and the second one
// that's part of a round brings the roof down.
pub proof fn marks_fall_unless_the_night_ends(game: Game, first: Move, second: Move, tile: Spot) {
  claim if game.cave.warnings[tile] == :cracked and game.after(first) is some(middle) {
    middle.cave.terrain[tile] != :rubble
      and if middle.after(second) is some(last) {
        (last.cave.terrain[tile] == :rubble) == (game.head_start_left == 0)
      }
  }
}

// A dig feeds its herd the block's salt, and nothing else feeds anyone.
pub proof fn only_salt_feeds(game: Game, move: Move, herd: Herd) {
  claim if game.after(move) is some(next) {
    next.fed(herd) - game.fed(herd)
      == if move is :dig(id, block) and (id < 3) == (herd == :ochre) {
        game.cave.terrain[block].salt
      } else {
        0
      }
  }
}

// A move opens the one block that it digs, and the red roof falls. All other ground stays as it is.
pub proof fn only_digs_and_falls_change_the_ground(game: Game, move: Move, tile: Spot) {
  claim if game.after(move) is some(next) {
    next.cave.terrain[tile]
      == if game.cave.warnings[tile] == :sagging {
        :rubble
      } else if move is :dig(_, block) and block == tile {
        :floor
      } else {
        game.cave.terrain[tile]
      }
  }
}

// No move wakes a sleeper, or shifts it.
pub proof fn sleepers_sleep_on(game: Game, move: Move, id: ElephantId) {
  claim if game.after(move) is some(next) and game.elephants[id].is_sleeper {
    move.elephant() != id and next.elephants[id] == game.elephants[id]
  }
}
