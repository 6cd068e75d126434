import test_tabs { css, wait }
import ./player { click, open_after, point, score, touch }
import ./rules/night { Setup }
import ./rules/sketch { ochre_under_a_fall }
import ./slots { store }

with test_tabs

test "two people walk and dig in turn" {
  tab = open_after("")
  expect score(tab) == "0 | Round 1 of 24 | 0"
  for tile in ["E5", "J6", "F5"] { click(tab, tile) }
  expect score(tab) == "6 | Round 2 of 24 | 3"
}

test "a click on a tile that's out of reach, or on an elephant, costs no turn" {
  tab = open_after("")
  for tile in ["B1", "F1", "J6", "B6", "I5", "F9", "C6"] { click(tab, tile) }
  expect score(tab) == "3 | Round 1 of 24 | 0"
}

test "the elephant that was clicked is the one that walks" {
  tab = open_after("")
  for tile in ["B6", "C5", "J6", "A6"] { click(tab, tile) }
  expect score(tab) == "0 | Round 2 of 24 | 3"
  click(tab, "D4")
  expect score(tab) == "1 | Round 2 of 24 | 3"
}

test "a double click makes one move" {
  // From G6, Tembo could walk into the gap that the first click makes.
  tab = open_after("D5-E5 I5-G6")
  point(tab, "F5")
  tab.double_click(css("canvas"))
  click(tab, "G7")
  expect score(tab) == "6 | Round 3 of 24 | 1"
}

test "a finger aims with one tap, and moves with a second on the same tile" {
  tab = open_after("")
  for tile in ["D4", "C6"] { touch(tab, tile) }
  expect score(tab) == "0 | Round 1 of 24 | 0"
  touch(tab, "C6")
  expect score(tab) == "3 | Round 1 of 24 | 0"
}

test "the computer replies, and its herd can't be moved by hand meanwhile" {
  tab = open_after("", setup: Setup {})
  for tile in ["C6", "J6"] { click(tab, tile) }
  expect score(tab) == "3 | Round 1 of 24 | 0"
  wait(3s)
  expect tab.is_visible("Round 2 of 24")
}

test "a reload keeps the game, even while the computer is thinking" {
  tab = open_after("", setup: Setup {})
  click(tab, "C6")
  tab.reload()
  wait(3s)
  expect tab.is_visible("Round 2 of 24") and player.text(tab, "#fed-ochre") == "3"
}

test "a saved game that can't be read gives way to a new one" {
  tab = open_after("B6xC6")
  store(tab, :game, `{"moves": [{"dig": [9, 999]}]}`)
  tab.reload()
  expect score(tab) == "0 | Round 1 of 24 | 0"
}

test "the game goes on when it can't be saved" {
  tab = open_after("")
  tab.set_storage_full(true)
  for tile in ["C6", "I4"] { click(tab, tile) }
  expect score(tab) == "3 | Round 2 of 24 | 1"
}

test "moves that couldn't be saved are saved with the next one that can" {
  tab = open_after("B6xC6")
  tab.set_storage_full(true)
  for tile in ["I4", "A6"] { click(tab, tile) }
  tab.set_storage_full(false)
  click(tab, "J6")
  tab.reload()
  expect score(tab) == "4 | Round 3 of 24 | 4"
}

test "a game can be played over a saved one that's unreadable, or has a move that isn't allowed" {
  for damaged in [`{"moves": 7}`, `{"moves": ["wait"]}`] {
    tab = open_after("")
    store(tab, :game, damaged)
    click(tab, "C6")
    tab.reload()
    expect player.text(tab, "#fed-ochre") == "3"
    tab.close()
  }
}

test "the moves are listed with the newest first" {
  tab = open_after("D5-E5 K6xJ6")
  click(tab, "F5")
  expect tab.texts(css("[role=log] li"))
    == ["Asha eats 6 salt at F5. F4 cracks!", "Pili eats 3 salt at J6.", "Asha walks to E5."]
}

test "sound can be turned off, and stays off" {
  tab = open_after("")
  expect tab.attribute("Sound", "aria-pressed") == "true"
  tab.click("Sound")
  tab.reload()
  expect tab.attribute("Sound", "aria-pressed") == "false"
}

test "a herd that's all resting waits by itself, and undo goes back past the waiting" {
  tab = open_after(ochre_under_a_fall)
  click(tab, "L6")
  expect tab.is_visible("Ochre can't move, and has to wait.")
  wait(3s)
  expect tab.texts(css("[role=log] li"))[0].starts_with("Ochre has to wait.")
  tab.click("Undo")
  wait(3s)
  expect score(tab) == "7 | Round 6 of 24 | 0"
}
