import ../rules/sketch { at, game_in, hall, move_in, names, play }

// Acts out the last of some moves in the hall.
fn playback_of(earlier: Str, last: Str) -> Playback {
  before = play(game_in(hall(), "E5 B6 B9 F2 K6 K9"), earlier)
  move = move_in(before, last)
  Playback(Turn { before, move, after: play(before, last) })
}

fn pose_at(playback: Playback, id: ElephantId, time: F64) -> Pose {
  during(playback, id, at_rest(playback.turn.before, id, 1.0, 0.0), time)
}

test "a walker follows its route round the rock, and the others stand still" {
  playback = playback_of("", "E5-G3")
  expect names(playback.route) == "E5 E4 E3 F3 G3"
  expect pose_at(playback, 0, playback.move_ends() / 2.0).at == center(at("E3"))
  expect pose_at(playback, 1, playback.move_ends() / 2.0).at == center(at("B6"))
}

test "elephants are clear of the fall before it lands, and end up at home" {
  playback = playback_of("E5xF5 K6xL6", "B6xA6")
  expect playback.retreats.map(retreat => retreat.elephant) == [0, 3]
  for id in [0, 3] {
    landing = pose_at(playback, id, playback.fall_starts() + 0.3).at
    expect landing.y > center(at("F6")).y
    expect pose_at(playback, id, playback.ends()).at == center(herds.home(id))
  }
}

test "an elephant faces the way that it last dug" {
  expect facings([playback_of("", "B6xA6").turn]) == [1.0, -1.0, 1.0, -1.0, -1.0, -1.0]
}
