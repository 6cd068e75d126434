// Which sounds go with a turn, and when.
import ./paint/playback { Playback, time_to_bite }

pub type Sound = footstep | scrape | chime(salt: Int) | crack | trumpet | rumble

// Each comes with its time, in seconds from the move.
pub fn for_turn(playback: Playback) -> List<(Sound, F64)> {
  turn = playback.turn
  var cues = List<(Sound, F64)>()
  for step in 1..playback.route.size {
    cues.push((:footstep, playback.move_ends() * (F64(step) - 0.5) / F64(playback.route.size - 1)))
  }

  if turn.move is :dig(_, _) { cues.extend([(Sound.scrape, 0.1), (Sound.scrape, 0.33)]) }
  salt = turn.before.mouthful(turn.move)
  if salt > 0 { cues.push((:chime(salt), time_to_bite)) }
  if not playback.retreats.is_empty() { cues.push((:trumpet, playback.move_ends())) }
  if not playback.fallen.is_empty() { cues.push((:rumble, playback.fall_starts() + 0.2)) }
  if not turn.cracked().is_empty() { cues.push((:crack, playback.ends())) }
  cues
}
