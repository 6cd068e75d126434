import ./sketch { at, lesson_after }

const opening: List<Move> = [:walk(0, at("E5")), :dig(3, at("I4")), :dig(0, at("F5"))]

test "a record reads back as the same game" (setup: Setup) {
  record = Record { setup, moves: opening }
  expect json.try_decode<Record>(json.encode(record)) == record
}

// If this fails, a change to the made-up caves or the rules has changed the games that people
// saved.
test "a game that was saved in an unmapped cave is still the same game" {
  setup = `{"site":"unmapped","seed":7,"computer":"bull"}`
  moves = [
    `{"walk":[1,89]},{"dig":[3,51]},{"dig":[0,33]},{"dig":[3,64]}`,
    `{"walk":[2,115]},{"walk":[3,51]},{"dig":[0,46]},{"dig":[3,52]}`,
  ]

  game = replay(json.decode<Record>("\{\"setup\":{setup},\"moves\":[{moves.join(",")}]}")).game
  expect (game.turn, game.fed(:ochre), game.fed(:slate), game.cave.salt_left()) == (8, 4, 12, 81)
}

test "a replay stops at a move that isn't allowed" {
  night = replay(Record { moves: opening + [Move.dig(0, at("E4")), Move.dig(3, at("I6"))] })
  expect night.moves() == opening and night.game.fed(:ochre) == 6
}

test "the computer moves only for the slate herd, and only if it was asked to play" {
  (first, second) = (replay(Record {}), replay(Record { moves: opening[..1] }))
  expect first.needs_a_person() and first.automatic_move() is none
  expect not second.needs_a_person() and second.automatic_move() is not none

  shared = replay(Record { setup: Setup { computer: none }, moves: opening[..1] })
  expect shared.needs_a_person() and shared.automatic_move() is none
}

test "undo goes back to a person's last choice" {
  expect replay(Record {}).undone() is none
  expect replay(Record { moves: opening }).undone() == opening[..2].list()
  expect replay(Record { moves: opening[..2] }).undone() == List<Move>()

  shared = Record { setup: Setup { computer: none }, moves: opening[..2] }
  expect replay(shared).undone() == opening[..1].list()
}

test "a lesson runs out by itself once Asha has backed out, and undo goes back to her choice" {
  night = lesson_after(:warning, "C7xD7 C7xC6")
  expect night.game.is_over() and night.game.fed(:ochre) == 12
  expect night.undone() == [Move.dig(0, at("D7")), Move.wait].list()
}

test "a lesson's replay stops at a move of Slate's that isn't Tembo's" {
  (his, turns) = each(
    (Move.dig(3, at("H6")), 2),
    (Move.dig(3, at("J6")), 1),
    (Move.walk(3, at("I7")), 1),
    (Move.wait, 1),
  )
  expect Night(:lesson(:rival), [Move.dig(0, at("D6")), his]).turns.size == turns
}
