// A tab that saves nothing can take nothing back, however far behind it is.
import json
import test_tabs { BrowserTab, css, open_blank_tab, wait }
import ./player {
  choose_lesson, click, lead, open_after, open_page, record_of, score, text, ticked,
}
import ./rules/kept { Attempt, Kept, Progress }
import ./rules/lessons { Lesson }
import ./rules/night { Record, Setup }
import ./rules/sketch

with test_tabs

// Each way in which the page comes to move by itself.
type Due = reply | reply_to_head_start | forced_wait | tembo | end_of_lesson

fn in_game(moves: Str, setup: Setup) -> Kept {
  Kept { game: record_of(moves, setup), progress: Progress {} }
}

// Tembo has still to answer the last of Asha's moves.
fn in_lesson(hers: Str) -> Kept {
  moves = sketch.lesson_after(:walk, hers).moves()
  attempt = Attempt { lesson: :walk, moves: moves[..moves.size - 1] }
  Kept { game: Record {}, progress: Progress { open: attempt } }
}

fn Due.kept(self) -> Kept {
  gather = "D5-F3 I8-J8 D8-E5 J8-I8 E5-E4 I8-J8 B6-E5 J8-I8"
  match self {
    :reply => in_game("B6xC6", Setup { computer: :matriarch })
    :reply_to_head_start => in_game("B6xC6 D8xD7 D5-E5 E5xF5", Setup { head_start: 3 })
    :forced_wait => in_game("{gather} E5xF5 I8-J8 E4xD4 K6xL6", Setup { computer: none })
    :tembo => in_lesson("C8-E6")
    :end_of_lesson => in_lesson("C8-E6 E6xE5 E6xF6")
  }
}

fn store(tab: BrowserTab, kept: Kept) {
  tab.store(:local, "salt-cave", json.encode(kept.game))
  tab.store(:local, "salt-cave-lessons", json.encode(kept.progress))
}

fn open_empty() -> BrowserTab {
  tab = open_blank_tab()
  tab.set_frame_rate(1)
  tab
}

test "a tab that nobody touches shows the page's own move once, and saves nothing" {
  set_time_limit(120s)
  kept = each(Due.all).kept()
  tab = open_empty()
  is_open_already = each(false, true)
  if is_open_already { tab.visit("/") }
  store(tab, kept)
  if not is_open_already { tab.visit("/") }
  wait(10s)
  expect tab.count(css("[role=log] li")) == kept.night().turns.size + 1
  expect tab.stored(:local, "salt-cave") == json.encode(kept.game)
  expect tab.stored(:local, "salt-cave-lessons") == json.encode(kept.progress)
}

test "a move that the page has made isn't made again after a reload, or a spell in the background" {
  set_time_limit(120s)
  tab = open_empty()
  tab.visit("/")
  store(tab, each(Due.all).kept())
  wait(10s)
  journal = text(tab, "[role=log] li")
  tab.hide()
  tab.show()
  expect text(tab, "[role=log] li") == journal
  tab.reload()
  expect text(tab, "[role=log] li") == journal
}

test "the reply comes in another tab if the one that moved has closed, or after a reload" {
  set_time_limit(120s)
  first = open_after("", setup: Setup { computer: :matriarch })
  is_closed = each(true, false)
  left = if is_closed { open_page() } else { first }
  click(first, "C6")
  expect score(left) == "3 | Round 1 of 24 | 0"
  if is_closed { first.close() } else { first.reload() }
  wait(3s)
  expect score(left) == "3 | Round 2 of 24 | 0" and left.count(css("[role=log] li")) == 2
  expect text(left, "li.slate").starts_with("Tembo walks to F6.")
}

test "the next press saves the reply" {
  tab = open_after("", setup: Setup { computer: :matriarch })
  lead(tab, "B6xC6")
  choose_lesson(tab, :walk)
  expect tab.stored(:local, "salt-cave")
    == json.encode(record_of("B6xC6 I5-F6", Setup { computer: :matriarch }))
}

test "a tab that has only just heard of a lesson's last move doesn't lose the tick" {
  set_time_limit(120s)
  tab = open_page()
  store(tab, Due.end_of_lesson.kept())
  tab.click(each("Undo", "Back to my game"))
  tab.reload()
  expect ticked(tab) == "Worth the walk"
}
