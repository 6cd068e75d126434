import ./rules/night { Turn }
import ./rules/sketch { game_in, hall, move_in, play }

fn sounds(earlier: Str, last: Str) -> List<Sound> {
  before = play(game_in(hall(), "E5 B6 B9 F2 K6 K9"), earlier)
  turn = Turn { before, move: move_in(before, last), after: play(before, last) }
  for_turn(Playback(turn)).map(cue => cue.0)
}

expect sounds("", "E5-E3") == [Sound.footstep, Sound.footstep]
expect sounds("", "E5xF5") == [Sound.scrape, Sound.scrape, Sound.chime(6), Sound.crack]
expect sounds("E5xF5 K6xL6", "E5-E6") == [Sound.footstep, Sound.trumpet, Sound.rumble]
