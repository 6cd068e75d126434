import ./lessons { Lesson }
import ./sketch { at, game_in, play }

// His answer to each of Asha's moves.
fn answers(take game: Game, hers: Str) -> Text {
  var his = List<Text>()
  for written in hers.words() {
    game = play(game, written)
    move = choose(game)
    his.push(if move is :dig(_, block) { grid.name(block) } else { "wait" })
    game = game.after(move) else panic("his move is allowed")
  }

  his.join(" ")
}

test "he leaves salt that would put him in danger, until its fall would come too late" {
  expect answers(Lesson.rival.start(), "E6xD6 E6-F7 F7xG7 F7xF6") == "H6 J6 I5 wait"
}

test "once he's in danger anyway he eats on, and waits when he has backed out" {
  expect answers(Lesson.rival.start(), "E6xF6 E6xD6 E6-F7 F7xG7") == "I5 J6 wait wait"
}

test "richer salt comes before deeper, and he never clears rubble" {
  var terrain = Lesson.walk.start().cave.terrain
  terrain[at("I8")] = :rubble
  terrain[at("J6")] = :gray_salt
  terrain[at("K7")] = :white_salt
  terrain[at("J7")] = :floor
  terrain[at("J8")] = :rubble
  game = game_in(terrain, "C8 C10 B10 J7 J10 K10", lesson_rounds: 4)
  expect answers(game, "C8-C9 C9-C8 C8-C9") == "K7 J6 wait"
}

test "he waits while he's asleep" { expect answers(Lesson.walk.start(), "C8xB8") == "wait" }
