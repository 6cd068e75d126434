// A tab that saves nothing can take nothing back, however far behind it is.
import json
import test_tabs { BrowserTab, css, wait }
import ./player { choose_lesson, click, lead, open_after, open_page, score, text, ticked }
import ./rules/kept { Attempt, Kept, Progress }
import ./rules/lessons { Lesson }
import ./rules/night { Record, Setup }
import ./rules/sketch
import ./slots { record_of, store_game, store_progress, stored }

with test_tabs

// Each way in which the page comes to move by itself.
type Due = reply | reply_to_head_start | forced_wait | tembo | end_of_lesson

fn in_game(moves: Str, setup: Setup) -> Kept {
  Kept { game: record_of(moves, setup), progress: Progress {} }
}

// Tembo has still to answer the last of Asha's moves.
fn in_lesson(hers: Str) -> Kept {
  moves = sketch.lesson_after(:walk, hers).moves()
  attempt = Attempt { lesson: :walk, moves: moves[..moves.size - 1] }
  Kept { game: Record {}, progress: Progress { open: attempt } }
}

fn Due.kept(self) -> Kept {
  match self {
    :reply => in_game("B6xC6", Setup { computer: :matriarch })
    :reply_to_head_start => in_game("B6xC6 D8xD7 D5-E5 E5xF5", Setup { head_start: 3 })
    :forced_wait => in_game("{sketch.ochre_under_a_fall} K6xL6", Setup { computer: none })
    :tembo => in_lesson("C8-E6")
    :end_of_lesson => in_lesson("C8-E6 E6xE5 E6xF6")
  }
}

fn store_both(tab: BrowserTab, kept: Kept) {
  store_game(tab, kept.game)
  store_progress(tab, kept.progress)
}

test "a tab that nobody touches shows the page's own move once, and saves nothing" {
  set_time_limit(120s)
  kept = each(Due.all).kept()
  is_open_already = each(false, true)
  tab = if is_open_already {
    open_page(frame_rate: 1)
  } else {
    open_page(game: kept.game, progress: kept.progress, frame_rate: 1)
  }

  if is_open_already { store_both(tab, kept) }
  wait(10s)
  expect tab.count(css("[role=log] li")) == kept.night().turns.size + 1
  expect stored(tab, :game) == json.encode(kept.game)
  expect stored(tab, :progress) == json.encode(kept.progress)
}

test "a move that the page has made isn't made again after a reload, or a spell in the background" {
  set_time_limit(120s)
  tab = open_page(frame_rate: 1)
  store_both(tab, each(Due.all).kept())
  wait(10s)
  journal = text(tab, "[role=log] li")
  tab.hide()
  tab.show()
  expect text(tab, "[role=log] li") == journal
  tab.reload()
  expect text(tab, "[role=log] li") == journal
}

test "the reply comes in another tab if the one that moved has closed, or after a reload" {
  set_time_limit(120s)
  first = open_after("", setup: Setup { computer: :matriarch })
  is_closed = each(true, false)
  left = if is_closed { open_page() } else { first }
  click(first, "C6")
  expect score(left) == "3 | Round 1 of 24 | 0"
  if is_closed { first.close() } else { first.reload() }
  wait(3s)
  expect score(left) == "3 | Round 2 of 24 | 0" and left.count(css("[role=log] li")) == 2
  expect text(left, "li.slate").starts_with("Tembo walks to F6.")
}

test "the next press saves the reply" {
  tab = open_after("", setup: Setup { computer: :matriarch })
  lead(tab, "B6xC6")
  choose_lesson(tab, :walk)
  expect stored(tab, :game) == json.encode(record_of("B6xC6 I5-F6", Setup { computer: :matriarch }))
}

test "a tab that has only just heard of a lesson's last move doesn't lose the tick" {
  set_time_limit(120s)
  tab = open_page()
  store_both(tab, Due.end_of_lesson.kept())
  tab.click(each("Undo", "Back to my game"))
  tab.reload()
  expect ticked(tab) == "Worth the walk"
}
