import random
import ./lessons { Lesson }
import ./random_play { reckless_move }
import ./sketch { answered, lesson_after }
import ./grid

fn aim_after(lesson: Lesson, hers: Str) -> Text? {
  move = try hint(lesson.goal, lesson_after(lesson, hers).game)
  if move is :walk(_, spot) | :dig(_, spot) { grid.name(spot) } else { none }
}

fn slip_after(lesson: Lesson, hers: Str) -> Int? {
  slipped_in(lesson.goal, lesson_after(lesson, hers))
}

test "a hint aims at the move that the lesson is about" {
  expect aim_after(:walk, "") == "E6"
  expect aim_after(:roof, "") == "D7"
  expect aim_after(:warning, "C7xD7") == "C5"
  expect aim_after(:rival, "") == "F6"
  expect aim_after(:rubble, "G6xF6") is none
}

test "a goal slips away in the last round that began with it in reach" {
  expect slip_after(:walk, "C8xB8 C8-E6 E6xE5") == 1
  expect slip_after(:warning, "C7xD7 C7xC6") == 2
  expect slip_after(:rubble, "G6xF6") == 1
  expect slip_after(:rubble, "G6xG7 G6-H6") == 2
  expect slip_after(:rubble, "G6xG7 G6-E7 E7xE8 E7-F7") == 4
  expect slip_after(:rival, "E6xD6 E6-F7 F7xG7 F7xF6") == 1
}

test "following the hints passes every lesson" {
  lesson = each(Lesson.all)
  var night = lesson_after(lesson, "")
  while hint(lesson.goal, night.game) is some(move) {
    night = answered(night, move)
    expect slipped_in(lesson.goal, night) is none
  }

  expect lesson.goal.is_met(night.game)
}

// Tries every move, however little it feeds.
fn can_pass(goal: Goal, game: Game) -> Bool {
  if game.is_over() { return goal.is_met(game) }
  moves = if game.turn % 2 == 0 { game.moves() } else { [tembo.choose(game)] }
  moves.any(move => can_pass(goal, game.after(move) else panic("a listed move is allowed")))
}

test "after a stray move, the hint and the round agree with a search of every move" {
  set_time_limit(120s)
  var rounds = Set<Int?>()
  for seed in 0..28 {
    var rng = random.new(seed)
    (lesson, strays_in) = (Lesson.all[seed % 7], seed / 7 + 1)
    var night = lesson_after(lesson, ""), last_chance = 1
    while not night.game.is_over() {
      game = night.game
      hinted = hint(lesson.goal, game)
      if game.round() > 1 { expect (hinted is not none) == can_pass(lesson.goal, game) }
      if hinted is not none { last_chance = game.round() }
      stray = reckless_move(game, edit rng)
      night = answered(night, if game.round() == strays_in { stray } else { hinted else stray })
    }

    round = slipped_in(lesson.goal, night)
    expect round == if lesson.goal.is_met(night.game) { none } else { last_chance }
    rounds.add(round)
  }

  expect rounds.size >= 4
}
