// A head start, played on the page.
import test_tabs { BrowserTab, css, wait }
import ./player {
  Tint, click, color, open_after, open_page, play, point, score, start_game, text, tint, verdict,
}
import ./rules/night { Setup }
import ./rules/sketch { idle_rounds }

with test_tabs

test "a first visit has no head start, and a canceled choice is forgotten" {
  tab = open_page()
  tab.click("New")
  expect text(tab, ".head-start legend, .head-start label")
    == "Head start for Ochre | None | 3 moves | 6 moves | 9 moves"
  expect tab.is_checked("None")
  for control in ["9 moves", "Cancel", "New"] { tab.click(control) }
  expect tab.is_checked("None") and score(tab) == "0 | Round 1 of 24 | 0"
}

test "the clock counts the extra moves down, and then round 1 begins with Ochre's move" {
  tab = open_page()
  start_game(tab, choices: ["Kitum", "A friend", "3 moves"])
  expect score(tab) == "0 | Head start: 3 moves left | 0"
  play(tab, "B6xC6 D8xD7")
  expect score(tab) == "6 | Head start: 1 move left | 0"
  play(tab, "B6xA6")
  expect score(tab) == "7 | Round 1 of 24 | 0" and text(tab, "#prompt").starts_with("Ochre's turn.")
  play(tab, "D5-E5")
  expect score(tab) == "7 | Round 1 of 24 | 0" and text(tab, "#prompt").starts_with("Slate's turn.")
  play(tab, "I5-H5")
  expect score(tab) == "7 | Round 2 of 24 | 0"
  expect tab.texts(css("[role=log] li")).reversed() == [
    "Bibi eats 3 salt at C6.", "Chui eats 3 salt at D7.", "Bibi eats 1 salt at A6.",
    "Asha walks to E5.", "Tembo walks to H5.",
  ]
}

const three_ahead = Setup { computer: none, head_start: 3 }

test "a crack is told once, however long it stays amber" {
  tab = open_after("D5-E5 E5xF5 B6xC6", setup: three_ahead)
  expect text(tab, "[role=log] li")
    == "Bibi eats 3 salt at C6. | Asha eats 6 salt at F5. F4 cracks! | Asha walks to E5."
}

test "each move of a head start is acted out, so a block is there until it's bitten" {
  tab = open_after("", setup: three_ahead)
  for block in ["C6", "D7"] {
    wait(2s)
    click(tab, block)
    wait(200ms)
    expect color(tab, block, dy: 14.0).b > 200
    wait(2s)
    expect color(tab, block, dy: 14.0).b < 120
  }
}

test "the computer waits for round 1, and Undo goes back into the head start a move at a time" {
  set_time_limit(120s)
  tab = open_page()
  start_game(tab, choices: ["3 moves"])
  for written in ["B6xC6", "D8xD7", "B6xA6"] {
    play(tab, written)
    wait(10s)
    expect text(tab, "li.slate") == ""
  }

  play(tab, "D5-E5")
  wait(3s)
  expect tab.count(css("li.slate")) == 1
  tab.click("Undo")
  point(tab, "D5")
  expect score(tab) == "7 | Round 1 of 24 | 0" and text(tab, "#tile") == "Asha at D5"
  tab.click("Undo")
  point(tab, "A6")
  expect score(tab) == "6 | Head start: 1 move left | 0" and text(tab, "#tile") == "Gray salt at A6"

  tab.click("Hint")
  tab.press("enter")
  expect text(tab, "#round") == "Round 1 of 24" and tab.count(css("li.ochre")) == 3
  for _ in 0..3 { tab.click("Undo") }
  expect score(tab) == "0 | Head start: 3 moves left | 0" and tab.is_disabled("Undo")
}

// The floor among the tiles that F4 carries once F5 is eaten, and then a tile that it doesn't.
fn roof_by_f4(tab: BrowserTab) -> List<Tint> {
  wait(2s)
  ["F3", "E4", "F5", "G3"].map(tile => tint(tab, tile))
}

const amber_notice = "The amber roof falls once both herds have moved. Asha is in danger."

test "a crack from the last extra move falls once both herds have moved" {
  set_time_limit(120s)
  tab = open_after("B6xC6 D5-E5", setup: three_ahead)
  point(tab, "F5")
  expect text(tab, "#gain, #loss, .cracks") == "+6 salt | 3 tiles closed | F4: 3 → 5 of 4, cracks"
  expect tab.texts(css(".costs li")).last() == "Asha would have to get clear."
  play(tab, "E5xF5")
  expect text(tab, "#round") == "Round 1 of 24" and text(tab, "#warning") == amber_notice
  expect roof_by_f4(tab) == [:amber, :amber, :amber, :plain]
  play(tab, "E5-E3")
  expect roof_by_f4(tab) == [:red, :red, :red, :plain]
  play(tab, "K6xJ6")
  expect score(tab) == "9 | Round 2 of 24 | 3" and not text(tab, "[role=log] li").contains("out.")
  for tile in ["F3", "E4", "F4", "E5", "F5"] {
    point(tab, tile)
    expect text(tab, "#tile") == "Rubble at {tile}"
  }
}

test "an earlier crack stays amber until round 1" {
  set_time_limit(120s)
  tab = open_after("D5-E5 E5xF5", setup: Setup { computer: none, head_start: 6 })
  for written in ["B6xC6", "D8-C8", "C8-D8", "D8-C8"] {
    play(tab, written)
    expect text(tab, "#warning") == amber_notice
  }

  expect text(tab, "#round") == "Round 1 of 24"
  expect roof_by_f4(tab) == [:amber, :amber, :amber, :plain]
  play(tab, "C8-D8")
  expect text(tab, "#warning") == "The red roof falls after this move. Asha is in danger."
}

test "so do cracks that add up to endanger all of Slate" {
  moves = "B8-D8 E7xF7 E7-G5 G5xG4 G5xG6 G5-I6 I6xI5 I6xI7 I6-G4"
  tab = open_after(moves, setup: Setup { site: :makingeny, computer: none, head_start: 9 })
  expect text(tab, "#round, #warning")
    == "Round 1 of 24 | The amber roof falls once both herds have moved. Tembo, Pili and Zuri are in danger."
}

test "with 9 extra moves, Ochre has 33 turns to Slate's 24, and the result says why" {
  set_time_limit(120s)
  ahead = "B6xA6 " + "D8-C8 C8-D8 ".repeat(4)
  rounds = "{idle_rounds(23)} C8-D8"
  tab = open_after(ahead + rounds, setup: Setup { computer: none, head_start: 9 })
  expect score(tab) == "1 | Round 24 of 24 | 0"
  play(tab, "J8-I8")
  expect verdict(tab).contains("1 to 0 | Ochre had a head start of 9 moves. | The roof held")
  expect (tab.count(css("li.ochre")), tab.count(css("li.slate"))) == (33, 24)
  for control in ["Play again", "Enter the cave"] { tab.click(control) }
  expect score(tab) == "0 | Head start: 9 moves left | 0"
}
