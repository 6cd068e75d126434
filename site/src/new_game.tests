import test_tabs { css, wait }
import ./player { click, color, open_after, point, score, start_game, text }

with test_tabs

test "a new game has the chosen cave and opponent" {
  tab = open_after("B6xC6")
  tab.click("New")
  expect tab.is_visible("This ends the game that you're playing.")
  tab.click("Ngwarisha")
  tab.click("Matriarch")
  tab.click("Enter the cave")
  expect score(tab) == "0 | Round 1 of 24 | 0" and tab.is_visible("Slate Matriarch")
  point(tab, "F3")
  expect text(tab, "#tile") == "Rose salt at F3"
}

test "canceling keeps the game, and forgets the choices" {
  tab = open_after("B6xC6")
  tab.click("New")
  tab.click("Bull")
  tab.press("escape")
  expect score(tab) == "3 | Round 1 of 24 | 0"
  tab.click("New")
  expect tab.is_checked("A friend") and tab.is_checked("Kitum")
}

test "a new game that starts while the computer is thinking gets no move from the old one" {
  tab = open_after("", setup: Setup {})
  click(tab, "C6")
  start_game(tab)
  wait(5s)
  expect tab.count(css("[role=log] li")) == 0
}

test "each unmapped cave is different, and is still there after a reload" {
  tab = open_after("")
  var seen = List<List<Int>>()
  for is_new in [true, false, true] {
    if is_new { start_game(tab, choices: ["Unmapped"]) } else { tab.reload() }
    wait(1s)
    seen.push(["B2", "C3", "D2", "E4", "F2", "F6", "A4"].map(tile => color(tab, tile, dx: -18.0).g))
  }

  expect seen[0] == seen[1] and seen[1] != seen[2]
}

test "the warning is in sight with the buttons, even when the choices have to scroll" {
  tab = open_after("B6xC6")
  (width, height) = each((1280, 700), (320, 568))
  tab.resize(width, height)
  tab.click("New")
  (warning, button) = (tab.bounding_box(css("dialog p")), tab.bounding_box("Enter the cave"))
  expect warning.y >= 0.0 and warning.y + warning.height <= button.y
  expect button.y + button.height <= F64(height)
}
