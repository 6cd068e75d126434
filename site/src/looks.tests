// A tap's look counts only for the position in which it was made.
import test_tabs { BrowserTab, css, wait }
import ./player {
  aimed_tile, choose_lesson, click, open_after, point, score, start_game, text, touch,
}
import ./rules/night { Setup }
import ./rules/sketch { idle_rounds }
import ./slots { record_of, store_game }

with test_tabs

fn scores_after_two_taps(tab: BrowserTab, tile: Str) -> List<Text> {
  List.filled_by(2, _ => {
    touch(tab, tile)
    text(tab, "#fed-ochre, #fed-slate")
  })
}

test "a look doesn't outlast a new game or an Undo" {
  tab = open_after("")
  touch(tab, "C6")
  start_game(tab, by_finger: true)
  expect scores_after_two_taps(tab, "C6") == ["0 | 0", "3 | 0"]
  for tile in ["J6", "J6", "D7"] { touch(tab, tile) }
  for _ in 0..2 { tab.tap("Undo") }
  expect scores_after_two_taps(tab, "D7") == ["0 | 0", "3 | 0"]
}

test "a look doesn't outlast a reply, and Hint's aim takes one tap" {
  tab = open_after("", setup: Setup { computer: :matriarch })
  for tile in ["C6", "C6", "D7"] { touch(tab, tile) }
  expect score(tab) == "3 | Round 1 of 24 | 0"
  wait(3s)
  expect scores_after_two_taps(tab, "D7") == ["3 | 0", "6 | 0"]
  start_game(tab, by_finger: true)
  tab.tap("Hint")
  touch(tab, "G6")
  expect text(tab, "[role=log] li").starts_with("Asha walks to G6.")
}

type Aim = tap | hint | keys | mouse

type Between =
  | nothing
  | roof
  | new_game
  | undo
  | reply
  | lesson
  | other_tab
  | other_tab_and_back
  | other_tab_unheard

// Everyone is back where they began, and Ochre is to move.
const opening = idle_rounds(2)

// Returns the tile, which Asha can walk to whatever comes between.
fn take_aim(tab: BrowserTab, aim: Aim) -> Text {
  match aim {
    :tap => touch(tab, "E5")
    :hint => tab.press("h")
    :keys => tab.press("right")
    :mouse => point(tab, "E5")
  }

  aimed_tile(tab)
}

fn save_elsewhere(tab: BrowserTab, moves: Str, is_heard: Bool = true) {
  store_game(tab, record_of(moves, Setup {}), is_heard: is_heard)
}

// Only keys are pressed where they'll do, so that a mouse stays on its tile.
fn let_happen(tab: BrowserTab, between: Between) {
  match between {
    :nothing | :reply => wait(3s)
    :roof => tab.press("r")
    :new_game => start_game(tab, by_finger: true)
    :undo => tab.press("u")
    :lesson => {
      choose_lesson(tab, :walk)
      tab.tap("Back to my game")
    }
    :other_tab => save_elsewhere(tab, "")
    :other_tab_and_back => for moves in ["", opening] { save_elsewhere(tab, moves) }
    :other_tab_unheard => {
      save_elsewhere(tab, "", is_heard: false)
      tab.press("u")
    }
  }
}

fn does_tap_move(tab: BrowserTab, tile: Str) -> Bool {
  lines = tab.count(css("[role=log] li"))
  is_invited = tab.is_visible("Tap it again to go ahead.")
  touch(tab, tile)
  has_moved = tab.count(css("[role=log] li")) > lines
  expect has_moved or not is_invited
  has_moved
}

test "however a tile was aimed at, one tap moves there just if the position has stayed" {
  set_time_limit(120s)
  between = each(Between.all)
  aim = each(Aim.all.filter(aim => aim != :hint or between != :reply))
  tab = open_after(opening, setup: Setup {})
  tab.set_frame_rate(1)
  if between == :reply { click(tab, "C6") }
  tile = take_aim(tab, aim)
  let_happen(tab, between)
  if between is not :nothing | :roof { expect not does_tap_move(tab, tile) }
  expect does_tap_move(tab, tile)
}

test "a mouse or the keys keep their aim when the position changes" {
  set_time_limit(120s)
  between = each(Between.undo, Between.reply, Between.other_tab)
  aim = each(Aim.keys, Aim.mouse)
  tab = open_after(opening, setup: Setup {})
  if between == :reply { click(tab, "C6") }
  _ = take_aim(tab, aim)
  let_happen(tab, between)
  if aim == :keys {
    tab.press("enter")
  } else {
    tab.pointer_down()
    tab.pointer_up()
  }

  expect text(tab, "[role=log] li").starts_with("Asha walks to E5.")
}
