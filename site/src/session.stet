// The game or the lesson that's being played. Both are kept in the browser, so a reload or a second
// tab picks them up.
import storage
import ./paint/playback { Playback, Playhead }
import ./rules/game { Move }
import ./rules/kept { Kept, Progress }
import ./rules/lessons { Lesson }
import ./rules/night { Record, Setup }

const pause_before_a_reply = 450ms

live saved_game = storage.slot("salt-cave", Record {}, on.outside_change: show_outside_save())

live saved_progress =
  storage.slot("salt-cave-lessons", Progress {}, on.outside_change: show_outside_save())

live saved = Kept { game: @saved_game.value, progress: @saved_progress.value }

// What's saved, and then the page's own moves. Every tab works out the same ones, so they needn't
// be saved until the next press. They may have been seen before a reload, so they're there at the
// start.
var shown = @saved.answered()

// The player's game, even while it's set aside.
pub live own_setup = @shown.game.setup
pub live own_night = night.replay(@shown.game)

pub live lesson: Lesson? = @shown.progress.open?.lesson
pub live passed = @shown.progress.passed

// These are about the night that's shown.
pub live night = @shown.night()
pub live game = @night.game
pub live needs_a_person = @night.needs_a_person()
pub live can_undo = @night.undone() is not none
pub live playback: Playback? = @night.turns.last().map(turn => Playback(turn))

// There are three ways to ask whether the position has changed. Each notices less than the last.
// - `changes` goes up with every change to what's shown, even one that leads back to the same
//   position, as a new game can. It's for a tap, which mustn't move on a look from before.
// - `night` differs only if the position does, or the way there. It's for what stays true as long
//   as they do, such as that a lesson's goal has slipped away.
// - `playhead` only counts turns. It tells a move, which is acted out, from any other change.
pub var changes = 0
pub live playhead = Playhead { lesson: @lesson, turns: @night.turns.size }

// Does nothing if the move isn't allowed.
pub fn play(move: Move) {
  if @game.allows(move) { save(:set_moves(@night.moves() + [move])) }
}

pub fn undo() {
  if @night.undone() is some(moves) { save(:set_moves(moves)) }
}

pub fn go_back_to(round: Int) { save(:set_moves(@night.moves_before(round))) }

pub fn start(setup: Setup) { save(:new_game(setup)) }

pub fn open_lesson(chosen: Lesson) { save(:open_lesson(chosen)) }

pub fn leave_lesson() { save(:leave_lesson) }

// A change is meant for what this tab shows. If another tab has moved on from that, in the game or
// in the lessons, the change is dropped.
fn save(change: kept.Change) {
  if show_unheard_saves() { return }
  (last, next) = (@saved, @shown.after(change))
  if next.game != last.game {
    @saved_game.change(it => if it == last.game { it = next.game })
  }

  if next.progress != last.progress {
    @saved_progress.change(it => if it == last.progress { it = next.progress })
  }

  show(@saved)
}

fn show(take next: Kept) {
  @shown = next
  @changes += 1
}

fn show_outside_save() { show(@saved.with_due_tick()) }

// Shows any save of another tab's that this one hasn't heard of, and returns whether there was one.
fn show_unheard_saves() -> Bool {
  last = @saved

  // A slot that finds a new value calls `show_outside_save`, just as if it had heard.
  @saved_game.read_again()
  @saved_progress.read_again()
  @saved != last
}

task reply {
  run while not @needs_a_person
  restart on @shown

  await sleep((@playback?.duration() else 0s) + pause_before_a_reply)
  if show_unheard_saves() { return }
  if @shown.after_automatic_move() is some(next) { show(next) }
}
