// A head start, played on the page.
import test_tabs { BrowserTab, css, wait }
import ./player { click, color, open_after, open_page, score, text }
import ./rules/night { Setup }

with test_tabs

fn start(tab: BrowserTab, choices: [Str]) {
  tab.click("New")
  for choice in choices { tab.click(choice) }
  tab.click("Enter the cave")
}

// Makes moves such as "B6xC6 D5-E5", each with the elephant that's named.
fn play(tab: BrowserTab, moves: Str) {
  for written in moves.words() {
    click(tab, written[..2])
    click(tab, written[3..])
  }
}

test "a first visit has no head start, and a canceled choice is forgotten" {
  tab = open_page()
  tab.click("New")
  expect text(tab, ".head-start legend, .head-start label")
    == "Head start for Ochre | None | 3 moves | 6 moves | 9 moves"
  expect tab.is_checked("None")
  for control in ["9 moves", "Cancel", "New"] { tab.click(control) }
  expect tab.is_checked("None") and score(tab) == "0 | Round 1 of 24 | 0"
}

test "the clock counts the extra moves down, and then round 1 begins with Ochre's move" {
  tab = open_page()
  start(tab, ["Kitum", "A friend", "3 moves"])
  expect score(tab) == "0 | Head start: 3 moves left | 0"
  play(tab, "B6xC6 D8xD7")
  expect score(tab) == "6 | Head start: 1 move left | 0"
  play(tab, "B6xA6")
  expect score(tab) == "7 | Round 1 of 24 | 0" and text(tab, "#prompt").starts_with("Ochre's turn.")
  play(tab, "D5-E5")
  expect score(tab) == "7 | Round 1 of 24 | 0" and text(tab, "#prompt").starts_with("Slate's turn.")
  play(tab, "I5-H5")
  expect score(tab) == "7 | Round 2 of 24 | 0"
  expect tab.texts(css("[role=log] li")).reversed() == [
    "Bibi eats 3 salt at C6.", "Chui eats 3 salt at D7.", "Bibi eats 1 salt at A6.",
    "Asha walks to E5.", "Tembo walks to H5.",
  ]
}

const three_ahead = Setup { computer: none, head_start: 3 }

test "a crack is told once, however long it stays amber" {
  tab = open_after("D5-E5 E5xF5 B6xC6", setup: three_ahead)
  expect text(tab, "[role=log] li")
    == "Bibi eats 3 salt at C6. | Asha eats 6 salt at F5. F4 cracks! | Asha walks to E5."
}

test "each move of a head start is acted out, so a block is there until it's bitten" {
  tab = open_after("", setup: three_ahead)
  for block in ["C6", "D7"] {
    wait(2s)
    click(tab, block)
    wait(200ms)
    expect color(tab, block, dy: 14.0).b > 200
    wait(2s)
    expect color(tab, block, dy: 14.0).b < 120
  }
}
