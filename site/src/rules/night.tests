import ./sketch { at }

const opening: List<Move> = [:walk(0, at("E5")), :dig(3, at("I4")), :dig(0, at("F5"))]

test "a record reads back as the same game" (setup: Setup) {
  record = Record { setup, moves: opening }
  expect json.try_decode<Record>(json.encode(record)) == record
}

// If this fails, a change to the made-up caves or the rules has changed the games that people
// saved.
test "a game that was saved in an unmapped cave is still the same game" {
  setup = `{"site":"unmapped","seed":7,"computer":"bull"}`
  moves = [
    `{"walk":[1,89]},{"dig":[3,51]},{"dig":[0,33]},{"dig":[3,64]}`,
    `{"walk":[2,115]},{"walk":[3,51]},{"dig":[0,46]},{"dig":[3,52]}`,
  ]

  game = replay(json.decode<Record>("\{\"setup\":{setup},\"moves\":[{moves.join(",")}]}")).game
  expect (game.turn, game.fed(:ochre), game.fed(:slate), game.cave.salt_left()) == (8, 4, 12, 81)
}

test "a replay stops at a move that isn't allowed" {
  night = replay(Record { moves: opening + [Move.dig(0, at("E4")), Move.dig(3, at("I6"))] })
  expect night.record().moves == opening and night.game.fed(:ochre) == 6
}

test "the computer moves only for the slate herd, and only if it was asked to play" {
  (first, second) = (replay(Record {}), replay(Record { moves: opening[..1] }))
  expect first.needs_a_person() and first.automatic_move() is none
  expect not second.needs_a_person() and second.automatic_move() is not none

  shared = replay(Record { setup: Setup { computer: none }, moves: opening[..1] })
  expect shared.needs_a_person() and shared.automatic_move() is none
}

test "undo goes back to a person's last choice" {
  expect replay(Record {}).undone() is none
  expect replay(Record { moves: opening }).undone()?.moves == opening[..2].list()
  expect replay(Record { moves: opening[..2] }).undone()?.moves == List<Move>()

  shared = Record { setup: Setup { computer: none }, moves: opening[..2] }
  expect replay(shared).undone()?.moves == opening[..1].list()
}
