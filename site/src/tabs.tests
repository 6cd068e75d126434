// Tabs that share a game or a lesson: in step, behind, or left alone.
import json
import test_tabs { BrowserTab, css, wait }
import ./player {
  aimed_tile, choose_lesson, click, color, lead, open_after, open_page, play, press_all, score,
  start_game, text, ticked, verdict,
}
import ./rules/kept { Attempt, Kept, Progress }
import ./rules/lessons { Lesson }
import ./rules/night { Record, Setup }
import ./rules/opponent { Level }
import ./rules/sketch
import ./slots { Slot, record_of, store_game, store_progress, stored }

with test_tabs

test "two tabs share one game, and the computer replies only once" {
  first = open_after("", setup: Setup {})
  second = open_page(frame_rate: 5)
  click(first, "C6")
  wait(6s)
  expect score(first) == score(second) and second.is_visible("Round 2 of 24")
  expect second.count(css(".ochre.moving")) == 1
}

test "two tabs take turns at one lesson, and Tembo answers each move once" {
  set_time_limit(120s)
  (first, second) = (open_page(), open_page())
  choose_lesson(first, :rival)
  for (tab, move) in [(first, "E6xF6"), (second, "E6xD6"), (first, "E6-F7"), (second, "F7xG7")] {
    lead(tab, move)
  }

  for tab in [first, second] {
    expect verdict(tab).starts_with("Lesson passed | 13 to 12") and ticked(tab) == "Bring it down"
  }
}

test "a head start survives a reload, a lesson and a canceled new game, and tabs share it" {
  set_time_limit(120s)
  tab = open_page()
  start_game(tab, choices: ["Makingeny", "Bull", "6 moves"])
  play(tab, "B8xB7 C5-B5 B5xA5")
  tab.reload()
  second = open_page()
  for either in [tab, second] { expect score(either) == "6 | Head start: 3 moves left | 0" }
  choose_lesson(tab, :walk)
  expect text(tab, "#round") == "Round 1 of 3"
  tab.click("Back to my game")
  expect text(tab, "#round") == "Head start: 3 moves left"
  tab.click("New")
  expect tab.is_checked("6 moves") and tab.is_visible("This ends the game that you're playing.")
  tab.click("Cancel")
  for (either, written) in [(tab, "B5-B6"), (second, "B6xA6"), (tab, "E7-E6")] {
    play(either, written)
  }

  for either in [tab, second] { expect score(either) == "7 | Round 1 of 24 | 0" }
}

// Whether the white salt at a tile is still painted.
fn is_painted(tab: BrowserTab, block: Str) -> Bool {
  blue = color(tab, block, dy: 14.0).b
  expect blue > 200 or blue < 120
  blue > 200
}

test "another tab acts out a move, and not an Undo" {
  set_time_limit(120s)
  (first, second) = (open_after(""), open_page(frame_rate: 10))
  wait(1s)
  play(first, "B6xC6")
  wait(200ms)
  expect score(second) == "3 | Round 1 of 24 | 0" and is_painted(second, "C6")
  wait(2s)
  expect not is_painted(second, "C6")

  play(first, "K6xJ6")
  wait(2s)
  expect not is_painted(second, "J6")
  first.click("Undo")
  wait(200ms)
  expect is_painted(second, "J6") and not is_painted(second, "C6")
}

test "only the tab that asked for a hint says that a goal slipped away, until the position changes" {
  set_time_limit(120s)
  (first, second) = (open_page(), open_page())
  choose_lesson(first, :walk)
  lead(first, "C8xB8")
  first.click("Hint")
  for key in ["r", "right", "escape"] {
    first.press(key)
    expect text(first, "#slip") == "It slipped away in round 1." and text(second, "#slip") == ""
  }

  second.click("Undo")
  expect text(first, "#slip") == "" and score(first) == "0 | Round 1 of 3 | 0"
}

test "an Undo in another tab, before Slate's last turn, keeps a tick just if it was earned" {
  set_time_limit(120s)
  (last_tile, ticks) = each(("D6", ""), ("F6", "Worth the walk"))
  (first, second) = (open_page(), open_page())
  choose_lesson(first, :walk)
  lead(first, "C8-E6 E6xE5")
  click(first, last_tile)
  expect second.count(css("[role=log] li")) == 5
  second.press("u")
  for tab in [first, second] {
    tab.reload()
    expect score(tab) == "6 | Round 3 of 3 | 0" and ticked(tab) == ticks
  }
}

// What a tab may try when it's behind, because it hasn't heard what another one saved.
type Try = reply | click | keys | undo | new_game | other_lesson | leave_lesson

const tries_in_a_game = Try.all.filter(it => it != :leave_lesson)

fn expect_nothing_saved(tab: BrowserTab, what: Try) {
  before = Slot.all.map(slot => stored(tab, slot))
  match what {
    :reply => wait(2s)
    :click => {
      tab.press("h")
      click(tab, aimed_tile(tab))
    }
    :keys => press_all(tab, "h enter")
    :undo => tab.click("Undo")
    :new_game => start_game(tab)
    :other_lesson => choose_lesson(tab, :dawn)
    :leave_lesson => tab.click("Back to my game")
  }

  expect Slot.all.map(slot => stored(tab, slot)) == before
}

test "whatever a tab that's behind tries, it catches up and keeps the newer game" {
  set_time_limit(120s)
  what = each(tries_in_a_game)
  setup = Setup { computer: if what == :reply { Level.calf } else { none } }
  tab = open_after("", setup: setup)
  click(tab, "E5")
  store_game(tab, record_of("D5-E5 I5xI4 E5xF5 K6xJ6", setup), is_heard: false)
  expect_nothing_saved(tab, what)
  expect score(tab) == "6 | Round 3 of 24 | 4"
}

test "a tab that was left while the computer was thinking doesn't undo the moves made since" {
  tab = open_after("", setup: Setup {})
  click(tab, "E5")
  tab.hide()
  newer = record_of("D5-E5 I5xI4 E5xF5 K6xJ6", Setup {})
  store_game(tab, newer, is_heard: false)
  wait(3s)
  expect stored(tab, :game) == json.encode(newer)
}

test "a tab that's behind in a head start only catches up, and spends none of its moves" {
  setup = Setup { computer: none, head_start: 3 }
  tab = open_after("B6xC6", setup: setup)
  store_game(tab, record_of("B6xC6 D8xD7", setup), is_heard: false)
  expect_nothing_saved(tab, :click)
  expect score(tab) == "6 | Head start: 1 move left | 0"
}

// Another tab passes a lesson and opens the next, and this one doesn't hear of it.
fn expect_to_catch_up_with_a_lesson(tab: BrowserTab, what: Try) {
  if what != :reply { wait(3s) }
  newer = Progress { open: Attempt { lesson: :roof }, passed: [Lesson.walk] }
  store_progress(tab, newer, is_heard: false)
  expect_nothing_saved(tab, what)
  expect text(tab, "#title") == "What holds the roof"
}

test "a tab that hasn't heard that the game was set aside doesn't move in it" {
  set_time_limit(120s)
  what = each(tries_in_a_game)
  tab = open_after("", setup: Setup {})
  click(tab, "E5")
  expect_to_catch_up_with_a_lesson(tab, what)
}

test "a tab that's behind in the lessons loses neither the tick nor the newer lesson" {
  set_time_limit(120s)
  what = each(Try.all)
  tab = open_page()
  choose_lesson(tab, :walk)
  click(tab, "E6")
  expect_to_catch_up_with_a_lesson(tab, what)
}

test "a tab that's behind in the game set aside doesn't replace it" {
  tab = open_page()
  choose_lesson(tab, :walk)
  store_game(tab, record_of("D5-E5", Setup {}), is_heard: false)
  expect_nothing_saved(tab, :new_game)
}

// Each way in which the page comes to move by itself.
type Due = reply | reply_to_head_start | forced_wait | tembo | end_of_lesson

fn in_game(moves: Str, setup: Setup) -> Kept {
  Kept { game: record_of(moves, setup), progress: Progress {} }
}

// Tembo has still to answer the last of Asha's moves.
fn in_lesson(hers: Str) -> Kept {
  moves = sketch.lesson_after(:walk, hers).moves()
  attempt = Attempt { lesson: :walk, moves: moves[..moves.size - 1] }
  Kept { game: Record {}, progress: Progress { open: attempt } }
}

fn Due.kept(self) -> Kept {
  match self {
    :reply => in_game("B6xC6", Setup { computer: :matriarch })
    :reply_to_head_start => in_game("B6xC6 D8xD7 D5-E5 E5xF5", Setup { head_start: 3 })
    :forced_wait => in_game("{sketch.ochre_under_a_fall} K6xL6", Setup { computer: none })
    :tembo => in_lesson("C8-E6")
    :end_of_lesson => in_lesson("C8-E6 E6xE5 E6xF6")
  }
}

fn store_both(tab: BrowserTab, kept: Kept) {
  store_game(tab, kept.game)
  store_progress(tab, kept.progress)
}

// A tab that saves nothing can take nothing back, however far behind it is.
test "a tab that nobody touches shows the page's own move once, and saves nothing" {
  set_time_limit(120s)
  kept = each(Due.all).kept()
  is_open_already = each(false, true)
  tab = if is_open_already {
    open_page(frame_rate: 1)
  } else {
    open_page(game: kept.game, progress: kept.progress, frame_rate: 1)
  }

  if is_open_already { store_both(tab, kept) }
  wait(10s)
  expect tab.count(css("[role=log] li")) == kept.night().turns.size + 1
  expect stored(tab, :game) == json.encode(kept.game)
  expect stored(tab, :progress) == json.encode(kept.progress)
}

test "a move that the page has made isn't made again after a reload, or a spell in the background" {
  set_time_limit(120s)
  tab = open_page(frame_rate: 1)
  store_both(tab, each(Due.all).kept())
  wait(10s)
  journal = text(tab, "[role=log] li")
  tab.hide()
  tab.show()
  expect text(tab, "[role=log] li") == journal
  tab.reload()
  expect text(tab, "[role=log] li") == journal
}

test "the reply comes in another tab if the one that moved has closed, or after a reload" {
  set_time_limit(120s)
  first = open_after("", setup: Setup { computer: :matriarch })
  is_closed = each(true, false)
  left = if is_closed { open_page() } else { first }
  click(first, "C6")
  expect score(left) == "3 | Round 1 of 24 | 0"
  if is_closed { first.close() } else { first.reload() }
  wait(3s)
  expect score(left) == "3 | Round 2 of 24 | 0" and left.count(css("[role=log] li")) == 2
  expect text(left, "li.slate").starts_with("Tembo walks to F6.")
}

test "the next press saves the reply" {
  tab = open_after("", setup: Setup { computer: :matriarch })
  lead(tab, "B6xC6")
  choose_lesson(tab, :walk)
  expect stored(tab, :game) == json.encode(record_of("B6xC6 I5-F6", Setup { computer: :matriarch }))
}

test "a tab that has only just heard of a lesson's last move doesn't lose the tick" {
  set_time_limit(120s)
  tab = open_page()
  store_both(tab, Due.end_of_lesson.kept())
  tab.click(each("Undo", "Back to my game"))
  tab.reload()
  expect ticked(tab) == "Worth the walk"
}
