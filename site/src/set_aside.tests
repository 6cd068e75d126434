// The game, the open lesson and the ticks, across reloads and tabs.
import test_tabs { BrowserTab, css, wait }
import ./player {
  choose_lesson, click, lead, open_after, open_page, point, press_all, score, start_game, text,
  ticked, verdict,
}
import ./rules/kept { Attempt, Progress }
import ./rules/lessons { Lesson }
import ./rules/night { Setup }
import ./slots { Slot, record_of, store, store_game, store_progress, stored }

with test_tabs

test "the game waits through a lesson, a reload and a canceled new game, and then goes on" {
  set_time_limit(120s)
  tab = open_page()
  click(tab, "E5")
  set_aside = stored(tab, :game)
  choose_lesson(tab, :warning)
  lead(tab, "C7xD7")
  tab.reload()
  second = open_page()
  tab.click("New")
  expect tab.is_visible("This ends the game that you're playing.")
  tab.click("Cancel")
  for either in [tab, second] {
    expect score(either) == "6 | Round 2 of 4 | 0" and text(either, "#title") == "A round's warning"
  }

  wait(3s)
  expect stored(tab, :game) == set_aside
  tab.click("Back to my game")
  point(tab, "E5")
  expect text(tab, "#round, #tile") == "Round 1 of 24 | Asha at E5"
  wait(3s)
  expect text(second, "li.slate") == "Tembo walks to H5. The 1 at I4 would have overloaded J4."
}

test "a new game leaves the lesson, with no warning if the game set aside hasn't begun" {
  tab = open_after("", setup: Setup { site: :ngwarisha, computer: :bull })
  choose_lesson(tab, :walk)
  click(tab, "B8")
  tab.click("New")
  expect not tab.is_visible("This ends the game that you're playing.")
  expect tab.is_checked("Ngwarisha") and tab.is_checked("Bull")
  tab.click("Enter the cave")
  wait(3s)
  expect score(tab) == "0 | Round 1 of 24 | 0" and tab.count(css("[role=log] li")) == 0
}

test "two tabs take turns at one lesson, and Tembo answers each move once" {
  set_time_limit(120s)
  (first, second) = (open_page(), open_page())
  choose_lesson(first, :rival)
  for (tab, move) in [(first, "E6xF6"), (second, "E6xD6"), (first, "E6-F7"), (second, "F7xG7")] {
    lead(tab, move)
  }

  for tab in [first, second] {
    expect verdict(tab).starts_with("Lesson passed | 13 to 12") and ticked(tab) == "Bring it down"
  }
}

fn all_stored(tab: BrowserTab) -> List<Text?> { Slot.all.map(slot => stored(tab, slot)) }

type Try = reply | move | undo | new_game | other_lesson | leave

fn attempt(tab: BrowserTab, what: Try) {
  match what {
    :reply => wait(2s)
    :move => press_all(tab, "h enter")
    :undo => tab.click("Undo")
    :new_game => start_game(tab)
    :other_lesson => choose_lesson(tab, :dawn)
    :leave => tab.click("Back to my game")
  }
}

// Another tab passes a lesson and opens the next, and this one doesn't hear of it.
fn expect_only_to_catch_up(tab: BrowserTab, what: Try) {
  if what != :reply { wait(3s) }
  newer = Progress { open: Attempt { lesson: :roof }, passed: [Lesson.walk] }
  store_progress(tab, newer, is_heard: false)
  before = all_stored(tab)
  attempt(tab, what)
  expect all_stored(tab) == before and text(tab, "#title") == "What holds the roof"
}

test "a tab that hasn't heard that the game was set aside doesn't move in it" {
  set_time_limit(120s)
  what = each(Try.all.filter(it => it != :leave))
  tab = open_after("", setup: Setup {})
  click(tab, "E5")
  expect_only_to_catch_up(tab, what)
}

test "a tab that's behind in the lessons loses neither the tick nor the newer lesson" {
  set_time_limit(120s)
  what = each(Try.all)
  tab = open_page()
  choose_lesson(tab, :walk)
  click(tab, "E6")
  expect_only_to_catch_up(tab, what)
}

test "a tab that's behind in the game set aside doesn't replace it" {
  tab = open_page()
  choose_lesson(tab, :walk)
  store_game(tab, record_of("D5-E5", Setup {}), is_heard: false)
  before = all_stored(tab)
  attempt(tab, :new_game)
  expect all_stored(tab) == before
}

test "a tick that couldn't be saved is saved with the next lesson" {
  set_time_limit(120s)
  tab = open_page()
  tab.set_storage_full(true)
  choose_lesson(tab, :walk)
  lead(tab, "C8-E6 E6xE5 E6xF6")
  tab.set_storage_full(false)
  tab.click("Next lesson")
  tab.reload()
  expect ticked(tab) == "Worth the walk"
}

test "a game that was saved before there were lessons opens, even if the lessons can't be read" {
  tab = open_page()
  setup = `{"site":"kitum","seed":0,"computer":null}`
  store(tab, :game, `{"setup":` + setup + `,"moves":[{"dig":[1,87]}]}`)
  if each(false, true) { store(tab, :progress, `{"open": 7}`) }
  tab.reload()
  expect score(tab) == "3 | Round 1 of 24 | 0"
}
