import ./sketch { names, play }

test "each lesson starts with Asha on its map, and whoever isn't on it asleep on the hillside" {
  for lesson in Lesson.all {
    game = lesson.start()
    her_tile = ["C8", "D8", "C7", "E8", "G6", "E6", "E6"][Int(lesson)]
    his_tile = if lesson == :rival { "I6" } else { "I10" }
    expect names(game.elephants.map(it => it.spot)) == "{her_tile} C10 B10 {his_tile} J10 K10"
    expect game.elephants.map(it => it.is_sleeper)
      == [false, true, true, lesson != :rival, true, true]
  }
}

test "a goal is met only once the night has ended, and more salt than it asks for will do" {
  almost = play(Lesson.walk.start(), "C8-E6 wait E6xE5 wait E6xF6")
  expect not Lesson.walk.goal.is_met(almost)
  expect [11, 12, 13].map(salt => Goal.eat(salt).is_met(play(almost, "wait")))
    == [true, true, false]
}

test "a draw isn't better fed" {
  idling = "E6-E7 wait E7-E8 wait E8-E7 wait"
  expect Lesson.rival.goal.is_met(play(Lesson.rival.start(), "E6xD6 wait {idling}"))
  expect not Lesson.rival.goal.is_met(play(Lesson.rival.start(), "E6xD6 I6xH6 {idling}"))
}

test "no lesson's idea names a tile" {
  idea = each(Lesson.all).idea()
  expect not grid.all_spots.any(spot => idea.contains(grid.name(spot)))
}

test "in the third lesson, the first mouthful turns four tiles red" {
  warnings = play(Lesson.warning.start(), "C7xD7 wait").cave.warnings
  expect names(grid.all_spots.filter(tile => warnings[tile] == :sagging)) == "C6 D6 C7 D7"
}
