import ./sketch { at, lesson_after }

fn in_first_lesson() -> Kept {
  game = Record { moves: [Move.walk(0, at("E5"))] }
  Kept { game, progress: Progress {} }.after(:open_lesson(:walk))
}

test "a tick comes with the night's last move, and only once" {
  moves = lesson_after(:walk, "C8-E6 E6xE5 E6xF6").moves()
  expect in_first_lesson().after(:set_moves(moves[..5])).progress.passed.is_empty()
  twice = in_first_lesson().after(:set_moves(moves)).after(:set_moves(moves))
  expect twice.progress.passed == [Lesson.walk]
}

test "a lesson that's failed earns no tick, and leaves the game as it was" {
  failed = in_first_lesson().after(:set_moves(lesson_after(:walk, "C8xB8 C8-E6 E6xE5").moves()))
  expect failed.night().game.is_over() and failed.progress.passed.is_empty()
  expect failed.after(:leave_lesson).night().moves() == [Move.walk(0, at("E5"))]
}

test "a tick is due once only the page's own moves are left, if they'll end with the goal met" {
  (hers, ticks) = each(("C8-E6 E6xE5", 0), ("C8-E6 E6xE5 E6-D6", 0), ("C8-E6 E6xE5 E6xF6", 1))
  moves = lesson_after(:walk, hers).moves()
  unanswered = in_first_lesson().after(:set_moves(moves[..moves.size - 1]))
  expect unanswered.with_due_tick().progress.passed.size == ticks
  expect unanswered.with_due_tick().night() == unanswered.night()
}

test "progress reads back as it was saved" (progress: Progress) {
  expect json.try_decode<Progress>(json.encode(progress)) == progress
}
