// What survives a reload: with storage that's full or damaged, and from older versions of the page.
import test_tabs { BrowserTab, wait }
import ./player { choose_lesson, click, lead, open_after, open_page, score, text, ticked, verdict }
import ./rules/night { Setup }
import ./slots { store }

with test_tabs

test "a reload keeps the game, even while the computer is thinking" {
  tab = open_after("", setup: Setup {})
  click(tab, "C6")
  tab.reload()
  wait(3s)
  expect tab.is_visible("Round 2 of 24") and text(tab, "#fed-ochre") == "3"
}

test "a saved game that can't be read gives way to a new one" {
  tab = open_after("B6xC6")
  store(tab, :game, `{"moves": [{"dig": [9, 999]}]}`)
  tab.reload()
  expect score(tab) == "0 | Round 1 of 24 | 0"
}

test "a game can be played over a saved one that's unreadable, or has a move that isn't allowed" {
  for damaged in [`{"moves": 7}`, `{"moves": ["wait"]}`] {
    tab = open_after("")
    store(tab, :game, damaged)
    click(tab, "C6")
    tab.reload()
    expect text(tab, "#fed-ochre") == "3"
    tab.close()
  }
}

test "the game goes on when it can't be saved" {
  tab = open_after("")
  tab.set_storage_full(true)
  for tile in ["C6", "I4"] { click(tab, tile) }
  expect score(tab) == "3 | Round 2 of 24 | 1"
}

test "moves that couldn't be saved are saved with the next one that can" {
  tab = open_after("B6xC6")
  tab.set_storage_full(true)
  for tile in ["I4", "A6"] { click(tab, tile) }
  tab.set_storage_full(false)
  click(tab, "J6")
  tab.reload()
  expect score(tab) == "4 | Round 3 of 24 | 4"
}

test "a tick that couldn't be saved is saved with the next lesson" {
  set_time_limit(120s)
  tab = open_page()
  tab.set_storage_full(true)
  choose_lesson(tab, :walk)
  lead(tab, "C8-E6 E6xE5 E6xF6")
  tab.set_storage_full(false)
  tab.click("Next lesson")
  tab.reload()
  expect ticked(tab) == "Worth the walk"
}

test "a game that was saved before there were lessons opens, even if the lessons can't be read" {
  tab = open_page()
  setup = `{"site":"kitum","seed":0,"computer":null}`
  store(tab, :game, `{"setup":` + setup + `,"moves":[{"dig":[1,87]}]}`)
  if each(false, true) { store(tab, :progress, `{"open": 7}`) }
  tab.reload()
  expect score(tab) == "3 | Round 1 of 24 | 0"
}

// The text is as the page wrote it before there were head starts.
fn open_old_game(more_moves: Str) -> BrowserTab {
  tab = open_page()
  setup = `{"site":"kitum","seed":0,"computer":"calf"}`
  moves = `{"walk":[0,75]},{"walk":[3,78]}` + more_moves
  store(tab, :game, "\{\"setup\":{setup},\"moves\":[{moves}]}")
  tab.reload()
  tab
}

test "a game that was saved before there were head starts has none" {
  tab = open_old_game("")
  tab.click("New")
  expect score(tab) == "0 | Round 2 of 24 | 0" and tab.is_checked("None")
}

test "nor does its result speak of one" {
  (away, back) = (`,{"walk":[0,74]},{"walk":[3,79]}`, `,{"walk":[0,75]},{"walk":[3,78]}`)
  expect verdict(open_old_game((away + back).repeat(11) + away))
    == "The herds are equally well fed | It's a draw. | 0 to 0 | "
      + "The roof held all night, and 134 salt is left in the walls. | See the cave | Play again"
}
