import ./cave { Warning }
import ./ground { Ground }
import ./sketch { at, game_in, hall, move_in, names, play }

fn start() -> Game { game_in(hall(), "E5 B6 B9 F2 K6 K9") }

fn is_allowed(game: Game, written: Str) -> Bool { game.allows(move_in(game, written)) }

fn places(game: Game) -> Text { names(game.elephants.map(elephant => elephant.spot)) }

test "a dig feeds the herd that makes it, and passes the turn" {
  game = play(start(), "B6xA6 K6xL6")
  expect (game.fed(:ochre), game.fed(:slate)) == (1, 3)
  expect game.leader() == Herd.slate and game.mover() == :ochre and game.round() == 2
}

test "an elephant walks up to four steps, over free floor" {
  expect is_allowed(start(), "E5-G3") and not is_allowed(start(), "E5-G4")
  for goal in ["E5", "F5", "F2", "F1", "E7"] { expect not is_allowed(start(), "E5-{goal}") }
  expect not is_allowed(start(), "B9-B10")
}

test "an elephant digs only salt or rubble that's right beside it" {
  expect is_allowed(start(), "E5xF5")
  for written in ["E5xF4", "E5xE4", "B9xA9"] { expect not is_allowed(start(), written) }
}

test "a herd can't move the other's elephants, or wait when it could move" {
  expect not is_allowed(start(), "K6xL6") and not is_allowed(start(), "wait")
}

test "both herds move between a crack and its rubble, and can get clear" {
  game = play(start(), "E5xF5 F2-G5")
  expect game.cave.terrain[at("F4")] == :white_salt
  expect places(play(game, "E5-D6")) == "D6 B6 B9 I10 K6 K9"
}

test "elephants that would be buried or shut in back out, and miss two turns" {
  var game = play(start(), "E5xF5 K6xL6 B6xA6")
  expect places(game) == "D10 B6 B9 I10 K6 K9"
  expect (game.fed(:ochre), game.fed(:slate)) == (7, 3)
  for (resting, other) in [
    ("I10-I9", "K9-K8"), ("D10-D9", "B9-B8"), ("I10-I9", "K8-K9"), ("D10-D9", "B8-B9"),
  ] {
    expect not is_allowed(game, resting)
    game = play(game, other)
  }

  expect places(play(game, "I10-I9 D10-D9")) == "D9 B6 B9 I9 K6 K9"
}

test "a fall moves and tires only the elephants that it catches" {
  game = play(start(), "E5xF5 K6xL6 B6-C6")
  expect places(game) == "D10 C6 B9 I10 K6 K9"
  expect herds.everyone.filter(id => game.is_resting(id)) == [0, 3]
}

test "a herd with every elephant resting has to wait" {
  game = play(game_in(hall(), "E5 B6 B9 F2 F1 G2"), "E5xF5 G2xG1 E5-E6")
  expect game.moves() == [Move.wait]
  expect play(game, "wait").mover() == :ochre
}

test "the night ends after 24 rounds" {
  var game = start()
  for _ in 0..12 {
    expect not game.is_over()
    game = play(game, "B9-B8 K9-K8 B8-B9 K8-K9")
  }

  expect game.is_over() and game.moves().is_empty() and game.leader() is none
  expect game.round() == 24 and not is_allowed(game, "E5xF5") and not is_allowed(game, "wait")
}

test "roof that's marked in the last round never falls, and roof marked just before it does" {
  idling = "B9-B8 K9-K8 B8-B9 K8-K9 ".repeat(11)
  late = play(game_in(hall(), "E5 B6 B9 G5 K6 K9"), idling + "B9-B8")
  for (ending, ground, warning, standing) in [
    ("G5xF5 B8-B9 K9-K8", Ground.rubble, Warning.sound, "D10"),
    ("K9-K8 E5xF5 K8-K9", Ground.white_salt, Warning.sagging, "E5"),
    ("K9-K8 B8-B9 G5xF5", Ground.white_salt, Warning.cracked, "E5"),
  ] {
    end = play(late, ending)
    expect end.is_over() and end.elephants[0].spot == at(standing)
    expect (end.cave.terrain[at("F4")], end.cave.warnings[at("F4")]) == (ground, warning)
  }
}

test "the night ends early if the salt runs out" {
  var terrain = hall().map(tile => if tile.is_pillar() { Ground.floor } else { tile })
  terrain[at("A6")] = :gray_salt
  expect play(game_in(terrain, "E5 B6 B9 F2 K6 K9"), "B6xA6").is_over()
}

test "a game can't start with an elephant in rock, two on a tile, or an overloaded pillar" {
  for starts in ["F5 B6 B9 F2 K6 K9", "B6 B6 B9 F2 K6 K9", "I10 B6 B9 F2 K6 K9", "E5"] {
    expect Game(hall(), starts.words().list().map(at)) is none
  }

  var terrain = hall()
  terrain[at("F5")] = :floor
  expect Game(terrain, start().elephants.map(elephant => elephant.spot)) is none
}

test "a game can't start with an elephant shut in" {
  var terrain = hall()
  terrain[at("F2")] = :rubble
  expect Game(terrain, "E5 B6 B9 G2 K6 K9".words().list().map(at)) is not none
  expect Game(terrain, "E5 B6 B9 F1 K6 K9".words().list().map(at)) is none
}

fn ahead() -> Game { game_in(hall(), "E5 B6 B9 F2 K6 K9", head_start: 3) }

test "Ochre makes its head start and then the first move of round 1, with no turn for Slate" {
  var game = ahead()
  for (written, left) in [("B6xA6", 3), ("B9-B8", 2), ("E5-E6", 1), ("B8-B9", 0)] {
    expect game.head_start_left == left and game.round() == 1
    expect not is_allowed(game, "K6xL6") and not is_allowed(game, "wait")
    game = play(game, written)
  }

  expect game.mover() == :slate and play(game, "K6xL6").round() == 2
}

test "roof that cracks early in a head start doesn't fall until Slate has had its move" {
  var game = ahead()
  for (written, warning) in [
    ("E5xF5", Warning.cracked),
    ("B9-B8", Warning.cracked),
    ("B8-B9", Warning.cracked),
    ("E5-D6", Warning.sagging),
  ] {
    game = play(game, written)
    expect (game.cave.terrain[at("F4")], game.cave.warnings[at("F4")]) == (:white_salt, warning)
  }

  game = play(game, "K6xL6")
  expect game.cave.terrain[at("F4")] == :rubble and places(game) == "D6 B6 B9 I10 K6 K9"
}

test "the night ends in a head start if that eats the last salt" {
  var terrain = hall().map(tile => if tile.is_pillar() { Ground.floor } else { tile })
  terrain[at("A6")] = :gray_salt
  expect play(game_in(terrain, "E5 B6 B9 F2 K6 K9", head_start: 3), "B6xA6").is_over()
}

fn lesson() -> Game { game_in(hall(), "E5 C10 B10 K6 J10 K10", lesson_rounds: 2) }

test "a lesson ends after its own number of rounds" {
  expect not play(lesson(), "E5-E6 wait E6-E5").is_over()
  end = play(lesson(), "E5-E6 wait E6-E5 wait")
  expect end.is_over() and end.round() == 2 and not is_allowed(end, "wait")
}

test "in a lesson Slate may wait when it could move, and Ochre may not" {
  expect not is_allowed(lesson(), "wait")
  game = play(lesson(), "E5-E6")
  expect is_allowed(game, "K6xL6") and game.moves().has(:wait)
  expect not is_allowed(play(start(), "E5-E6"), "wait")
}

test "an elephant that starts on the hillside sleeps in a lesson, and not in a game" {
  expect not is_allowed(lesson(), "C10-C9")
  expect not is_allowed(play(lesson(), "E5-E6 wait E6-E5"), "J10-J9")
  expect is_allowed(game_in(hall(), "E5 C10 B10 K6 J10 K10"), "C10-C9")
}
