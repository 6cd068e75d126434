// Helpers for writing positions in tests.
import ./game { Game, HeadStart, Move, Rounds }
import ./grid { Spot }
import ./ground { Terrain }
import ./lessons { Lesson }
import ./night { Night }

// The tile with a name such as "C4".
pub fn at(name: Str) -> Spot { grid.named(name) else panic("no tile is called {name}") }

pub fn names(spots: [Spot]) -> Text { spots.map(spot => grid.name(spot)).join(" ") }

pub fn drawn(drawing: Str) -> Terrain { ground.parse(drawing) else panic("the map is drawn wrong") }

// The white pillar at F4 carries four tiles, which is all that it can. Eating the rose salt at F5
// hands it three more, and its fall would shut the chamber behind it, with E1 and G1 inside.
pub fn hall() -> Terrain {
  drawn("""
    ##############
    #####6.6######
    #####...######
    #####...######
    ####..3..#####
    ####..6..#####
    #1....1.....3#
    ##...####...##
    ##...####...##
    ##...####...##
    ~~~~~~~~~~~~~~
    """)
}

// The hall with no salt but F4, F5 and a gray block at E4. Once F5 and E4 are eaten, the night ends
// with the fall of F4.
pub fn bare_hall() -> Terrain {
  var terrain = hall()
  for tile in ["E1", "G1", "A6", "F6", "L6"] { terrain[at(tile)] = :bedrock }
  terrain[at("E4")] = :gray_salt
  terrain
}

// A game with the six elephants on these tiles, the ochre herd's first.
pub fn game_in(
  terrain: Terrain,
  starts: Str,
  lesson_rounds: Rounds? = none,
  head_start: HeadStart = 0,
) -> Game {
  Game(terrain, starts.words().list().map(at), lesson_rounds: lesson_rounds, head_start: head_start)
    else panic("a game can't start like that")
}

// Rounds in Kitum in which nothing is eaten. Chui and Zuri step aside in one, and back in the next.
pub fn idle_rounds(count: Size) -> Text {
  List
    .filled_by(count, round => if round % 2 == 0 { "D8-C8 I8-J8" } else { "C8-D8 J8-I8" })
    .join(" ")
}

// In Kitum, the fall that follows these moves will send all of Ochre out, so that it has to wait.
pub const ochre_under_a_fall = "D5-F3 I8-J8 D8-E5 J8-I8 E5-E4 I8-J8 B6-E5 J8-I8 E5xF5 I8-J8 E4xD4"

// Reads a move such as "E5-E6", which is a walk, or "E5xF5", which is a dig.
pub fn move_in(game: Game, written: Str) -> Move {
  if written == "wait" { return :wait }
  is_dig = written.has('x')
  (from, to) = written.cut(if is_dig { 'x' } else { '-' })
  id = game.elephant_at(at(from)) else panic("there's no elephant at {from}")
  if is_dig { :dig(id, at(to else "")) } else { :walk(id, at(to else "")) }
}

pub fn play(take game: Game, moves: Str) -> Game {
  for written in moves.words() {
    game = game.after(move_in(game, written)) else panic("{written} isn't allowed")
  }

  game
}

// The night after a person's move, and all that the page then plays by itself.
pub fn answered(night: Night, move: Move) -> Night {
  next = Night(night.kind, night.moves() + [move])
  expect next.turns.size > night.turns.size
  answered(next, next.automatic_move() else return next)
}

// Only Asha's moves are written.
pub fn lesson_after(lesson: Lesson, hers: Str) -> Night {
  var night = Night(:lesson(lesson), [])
  for written in hers.words() { night = answered(night, move_in(night.game, written)) }
  night
}
