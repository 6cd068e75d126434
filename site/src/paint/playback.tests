fn has_moved_on(from: (Lesson?, Int), to: (Lesson?, Int)) -> Bool {
  Playhead { lesson: to.0, turns: to.1 }.has_moved_on_from(Playhead {
    lesson: from.0,
    turns: from.1,
  })
}

test "only more turns in the same night count as a move" {
  expect has_moved_on((none, 2), (none, 3)) and has_moved_on((:walk, 0), (:walk, 2))
  expect not has_moved_on((none, 2), (none, 2)) and not has_moved_on((none, 2), (none, 1))
  expect not has_moved_on((:walk, 0), (none, 5)) and not has_moved_on((:walk, 0), (:roof, 1))
}
