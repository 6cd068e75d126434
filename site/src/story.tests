import ./rules/night { Setup }
import ./rules/sketch { game_in, hall, lesson_after, move_in, play }

fn night_of(moves: Str, setup: Setup) -> Night {
  var game = game_in(hall(), "B9 B6 C9 G5 K6 F2")
  var turns = List<Turn>()
  for written in moves.words() {
    after = play(game, written)
    turns.push(Turn { before: game, move: move_in(game, written), after })
    game = after
  }

  Night { kind: :game(setup), turns, game }
}

fn told(moves: Str, setup: Setup = Setup { computer: none }) -> List<Text> {
  entries(night_of(moves, setup)).map(entry => entry.text)
}

test "a collapse is told from its crack to its clearing" {
  expect told("B6-E6 G5xF5 B9-B8 K6xL6 E6xE5") == [
    "Bibi clears E5.",
    "Pili eats 3 salt at L6. Rubble falls on 7 tiles. Tembo and Zuri back out.",
    "Asha walks to B8.",
    "Tembo eats 6 salt at F5. F4 cracks!",
    "Bibi walks to E6.",
  ]
}

test "the computer says which richer block would have overloaded a pillar" {
  expect told("B6xA6 K6xL6", setup: Setup {})[0]
    == "Pili eats 3 salt at L6. The 6 at F5 would have overloaded F4."
  expect told("B6xA6 K6xL6 B9-B8 K6-K7", setup: Setup {})[0] == "Pili walks to K7."
  expect told("B6xA6 K6xL6")[0] == "Pili eats 3 salt at L6."
}

test "the summary counts falls, and the salt that was neither eaten nor crushed" {
  expect summary(night_of("B6-E6 G5xF5 B9-B8 K6xL6", Setup {}))
    == "The roof fell once, and 14 salt is left in the walls."
}

test "in a lesson, Slate is said to have to wait only if it has no move" {
  expect entries(lesson_after(:walk, "C8xB8"))[0].text == "Slate has to wait."
  expect entries(lesson_after(:rival, "E6xD6 E6-F7 F7xG7 F7xF6"))[0].text
    .starts_with("Slate waits.")
}
