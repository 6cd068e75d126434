// The game or the lesson that's being played. Both are kept in the browser, so a reload or a second
// tab picks them up.
import storage
import ./paint/playback { Playback }
import ./rules/game { Move }
import ./rules/kept { Kept, Progress }
import ./rules/lessons { Lesson }
import ./rules/night { Record, Setup }

const pause_before_a_reply = 450ms

live saved_game = storage.slot("salt-cave", Record {})
live saved_progress = storage.slot("salt-cave-lessons", Progress {})
live saved = Kept { game: @saved_game.value, progress: @saved_progress.value }

// The player's game, even while it's set aside.
pub live own_setup = @saved_game.value.setup
pub live own_night = night.replay(@saved_game.value)

pub live lesson: Lesson? = @saved.progress.open?.lesson
pub live passed = @saved.progress.passed

// These are about the night that's shown.
pub live night = @saved.night()
pub live game = @night.game
pub live turns_played = @night.turns.size
pub live needs_a_person = @night.needs_a_person()
pub live can_undo = @night.undone() is not none
pub live playback: Playback? = @night.turns.last().map(turn => Playback(turn))

// Does nothing if the move isn't allowed.
pub fn play(move: Move) {
  if @game.allows(move) { save(:set_moves(@night.moves() + [move])) }
}

pub fn undo() {
  if @night.undone() is some(moves) { save(:set_moves(moves)) }
}

pub fn go_back_to(round: Int) { save(:set_moves(@night.moves_before(round))) }

pub fn start(setup: Setup) { save(:new_game(setup)) }

pub fn open_lesson(chosen: Lesson) { save(:open_lesson(chosen)) }

pub fn leave_lesson() { save(:leave_lesson) }

// A change is meant for what this tab shows. If another tab has moved on from that, in the game or
// in the lessons, the change is dropped, and this tab catches up.
fn save(change: kept.Change) {
  shown = @saved
  @saved_game.read_again()
  @saved_progress.read_again()
  if @saved != shown { return }
  next = shown.after(change)
  if next.game != shown.game {
    @saved_game.change(it => if it == shown.game { it = next.game })
  }

  if next.progress != shown.progress {
    @saved_progress.change(it => if it == shown.progress { it = next.progress })
  }
}

task reply {
  run while not @needs_a_person
  restart on @saved

  await sleep((@playback?.duration() else 0s) + pause_before_a_reply)
  if @night.automatic_move() is some(move) { play(move) }
}
