// Everything that a key or a toolbar button can do.
import widgets/shortcuts { Command }
import ./controls
import ./rules/lessons { Lesson }
import ./session
import ./sound

pub type Action =
  | step(Int, Int)
  | next_elephant
  | cancel
  | undo
  | hint
  | roof
  | mute
  | new_game
  | lessons
  | open_lesson(Lesson)
  | leave_lesson
  | back_to_round(Int)
  | help

pub type Dialog = new_game | lessons | help

pub var open_dialog: Dialog? = none

pub const all: List<Command<Action>> = [
  Command { id: Action.step(0, -1), label: "Aim deeper", keys: "up" },
  Command { id: Action.step(0, 1), label: "Aim nearer the mouth", keys: "down" },
  Command { id: Action.step(-1, 0), label: "Aim left", keys: "left" },
  Command { id: Action.step(1, 0), label: "Aim right", keys: "right" },
  Command { id: Action.next_elephant, label: "Next elephant", keys: "e" },
  Command { id: Action.cancel, label: "Stop aiming", keys: "escape" },
  Command { id: Action.undo, label: "Undo", keys: "u" },
  Command { id: Action.hint, label: "Hint", keys: "h" },
  Command { id: Action.roof, label: "Show where the roof rests", keys: "r" },
  Command { id: Action.mute, label: "Sound on or off", keys: "s" },
  Command { id: Action.new_game, label: "New game", keys: "n" },
  Command { id: Action.lessons, label: "Lessons", keys: "l" },
  Command { id: Action.help, label: "Rules", keys: "?" },
]

pub fn run(action: Action) {
  match action {
    :step(across, down) => controls.move_aim(across, down)
    :next_elephant => controls.pick_next()
    :cancel => controls.aim_at(none)
    :undo => session.undo()
    :hint => controls.suggest()
    :roof => controls.toggle_roof()
    :mute => sound.toggle()
    :new_game => @open_dialog = :new_game
    :lessons => @open_dialog = :lessons
    :open_lesson(lesson) => {
      close_dialog()
      session.open_lesson(lesson)
    }
    :leave_lesson => session.leave_lesson()
    :back_to_round(round) => session.go_back_to(round)
    :help => @open_dialog = :help
  }

  if action is :open_lesson(_) | :leave_lesson | :back_to_round(_) { look_afresh() }

  // Enter has to go to the cave next, and not to a button that was pressed earlier.
  if action is :step(_, _) | :next_elephant | :hint { Window.focus("cave") }
  if action == :hint and session.lesson is not none {
    Window.scroll_into_view("goal")
    Window.scroll_into_view(if controls.slipped_in is none { "cave" } else { "state" })
  }
}

fn look_afresh() {
  controls.aim_at(none)

  // A phone may have been scrolled down to the toolbar.
  Window.scroll_to("night")
  Window.scroll_into_view("cave")
  Window.focus("cave")
}

pub fn close_dialog() { @open_dialog = none }
