import ./sketch { at, lesson_after }

fn in_first_lesson() -> Kept {
  game = Record { moves: [Move.walk(0, at("E5"))] }
  Kept { game, progress: Progress {} }.after(:open_lesson(:walk))
}

test "a tick comes with the night's last move, and only once" {
  moves = lesson_after(:walk, "C8-E6 E6xE5 E6xF6").moves()
  expect in_first_lesson().after(:set_moves(moves[..5])).progress.passed.is_empty()
  twice = in_first_lesson().after(:set_moves(moves)).after(:set_moves(moves))
  expect twice.progress.passed == [Lesson.walk]
}

test "a lesson that's failed earns no tick, and leaves the game as it was" {
  failed = in_first_lesson().after(:set_moves(lesson_after(:walk, "C8xB8 C8-E6 E6xE5").moves()))
  expect failed.night().game.is_over() and failed.progress.passed.is_empty()
  expect failed.after(:leave_lesson).night().moves() == [Move.walk(0, at("E5"))]
}

test "progress reads back as it was saved" (progress: Progress) {
  expect json.try_decode<Progress>(json.encode(progress)) == progress
}
