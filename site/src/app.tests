import test_tabs { css }
import ./player { click, open_after, open_page, point, score, start_game, text, touch }
import ./rules/night { Setup }

with test_tabs

test "the example in README.md runs as it's told, from a first visit to a fall" {
  tab = open_page()
  start_game(tab, choices: ["Kitum", "A friend", "None"])
  for tile in ["E5", "J8"] { click(tab, tile) }
  point(tab, "F5")
  expect text(tab, "#gain, #loss, .caught")
    == "+6 salt | 3 tiles closed | Asha would have to get clear."
  click(tab, "F5")
  expect text(tab, "[role=log] li").starts_with("Asha eats 6 salt at F5. F4 cracks! |")
  click(tab, "I8")
  expect text(tab, "#warning") == "The red roof falls after this move. Asha is in danger."
  click(tab, "E7")
  expect text(tab, "[role=log] li").starts_with("Asha walks to E7. Rubble falls on 5 tiles. |")
}

test "two people walk and dig in turn" {
  tab = open_after("")
  expect score(tab) == "0 | Round 1 of 24 | 0"
  for tile in ["E5", "J6", "F5"] { click(tab, tile) }
  expect score(tab) == "6 | Round 2 of 24 | 3"
}

test "a click on a tile that's out of reach, or on an elephant, costs no turn" {
  tab = open_after("")
  for tile in ["B1", "F1", "J6", "B6", "I5", "F9", "C6"] { click(tab, tile) }
  expect score(tab) == "3 | Round 1 of 24 | 0"
}

test "the elephant that was clicked is the one that walks" {
  tab = open_after("")
  for tile in ["B6", "C5", "J6", "A6"] { click(tab, tile) }
  expect score(tab) == "0 | Round 2 of 24 | 3"
  click(tab, "D4")
  expect score(tab) == "1 | Round 2 of 24 | 3"
}

test "a double click makes one move" {
  // From G6, Tembo could walk into the gap that the first click makes.
  tab = open_after("D5-E5 I5-G6")
  point(tab, "F5")
  tab.double_click(css("canvas"))
  click(tab, "G7")
  expect score(tab) == "6 | Round 3 of 24 | 1"
}

test "a finger aims with one tap, and moves with a second on the same tile" {
  tab = open_after("")
  for tile in ["D4", "C6"] { touch(tab, tile) }
  expect score(tab) == "0 | Round 1 of 24 | 0"
  touch(tab, "C6")
  expect score(tab) == "3 | Round 1 of 24 | 0"
}

test "random clicking and reloading breaks nothing" {
  set_time_limit(120s)
  tab = open_after("D5-E5 I5xI4 E5xF5", setup: Setup {})
  tab.run_random_steps(40)
}
