// The game that's being played. It's kept in the browser, so a reload or a second tab picks it up.
import storage
import ./paint/playback { Playback }
import ./rules/game { Move }
import ./rules/night { Record, Setup }

const pause_before_a_reply = 450ms

live saved = storage.slot("salt-cave", Record {})

pub live game_setup = @saved.value.setup
pub live night = night.replay(@saved.value)
pub live game = @night.game
pub live needs_a_person = @night.needs_a_person()
pub live can_undo = @night.undone() is not none
pub live playback: Playback? = @night.turns.last().map(turn => Playback(turn))

// Does nothing if the move isn't allowed.
pub fn play(move: Move) {
  if not @game.allows(move) { return }
  save(Record { setup: @game_setup, moves: @night.moves() + [move] })
}

pub fn undo() {
  if @night.undone() is some(moves) { save(Record { setup: @game_setup, moves }) }
}

pub fn start(setup: Setup) { save(Record { setup }) }

// A change is meant for the game that this tab shows. If another tab has moved on from that, the
// change is dropped, and this tab catches up.
fn save(record: Record) {
  shown = @saved.value
  @saved.change(it => if it == shown { it = record })
}

task reply {
  run while not @needs_a_person
  restart on @saved.value

  await sleep((@playback?.duration() else 0s) + pause_before_a_reply)
  if @night.automatic_move() is some(move) { play(move) }
}
