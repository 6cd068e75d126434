import test_tabs { BrowserTab, css, wait }
import ./player { open_after, press_all, score, text }
import ./rules/night { Setup }
import ./rules/opponent { Level }
import ./rules/sketch { idle_rounds }

with test_tabs

test "a game can be played with keys alone" {
  tab = open_after("")
  press_all(tab, "right enter e right space right enter")
  expect text(tab, "[role=log] li")
    == "Asha eats 6 salt at F5. F4 cracks! | Pili eats 1 salt at L6. | Asha walks to E5."
  tab.press("u")
  expect score(tab) == "0 | Round 2 of 24 | 1"
}

test "the aim stays in the picture, and Escape drops it" {
  tab = open_after("")
  press_all(tab, "left ".repeat(6))
  expect text(tab, "#tile") == "White salt at A5"
  press_all(tab, "escape enter")
  expect text(tab, "#tile") == "" and score(tab) == "0 | Round 1 of 24 | 0"
}

test "E goes round the elephants that can act, and S turns the sound off" {
  // Asha is resting.
  tab = open_after("D5-E5 I8-J8 E5xF5 J8-I8 D8-D9 I8-J8")
  for aimed_at in ["Chui at D9", "Bibi at B6", "Chui at D9"] {
    tab.press("e")
    expect text(tab, "#tile") == aimed_at
  }

  expect tab.attribute("Sound", "aria-pressed") == "true"
  tab.press("s")
  expect tab.attribute("Sound", "aria-pressed") == "false"
}

test "Enter goes to the cave after aiming, and not to the last button" {
  tab = open_after("")
  tab.click("Roof")
  press_all(tab, "up enter")
  expect score(tab) == "1 | Round 1 of 24 | 0"
  expect tab.attribute("Roof", "aria-pressed") == "true"
}

test "U takes back one move, however long it's held" {
  tab = open_after(idle_rounds(6))
  tab.key_down("u")
  for _ in 0..12 { tab.key_repeat("u") }
  tab.key_up("u")
  expect tab.count(css("[role=log] li")) == 11
}

// Whether the page changes when a key that's already down repeats.
fn does_repeat(tab: BrowserTab, key: Str) -> Bool {
  tab.key_down(key)
  before = tab.screen()
  tab.key_repeat(key)
  tab.key_up(key)
  tab.screen() != before
}

test "of all the shortcuts, only the arrows repeat" {
  set_time_limit(120s)
  repeating = all.filter(command => {
    tab = open_after("D5-E5 I8-J8")
    repeats = does_repeat(tab, command.keys)
    tab.close()
    repeats
  })

  expect repeating.map(command => command.keys).join(" ") == "up down left right"
}

test "Enter that's held on Hint doesn't go on to make the move" {
  tab = open_after("")
  tab.focus("Hint")
  expect not does_repeat(tab, "enter") and text(tab, "#offer").contains(" can ")
}

test "Enter that's held on the Undo button takes back one move" {
  tab = open_after("D5-E5 I8-J8")
  tab.focus("Undo")
  expect not does_repeat(tab, "enter") and tab.count(css("[role=log] li")) == 1
}

test "keys don't reach the game while the rules are open" {
  tab = open_after("B6xC6")
  tab.press("?")
  expect tab.is_visible("How to play")
  press_all(tab, "u escape")
  expect not tab.is_visible("How to play") and score(tab) == "3 | Round 1 of 24 | 0"
}

test "a hint aims at a move without making it, and isn't given on the computer's turn" {
  tab = open_after("", setup: Setup {})
  tab.click("Hint")
  expect text(tab, "#offer").contains(" can ") and tab.count(css("[role=log] li")) == 0
  tab.press("enter")
  expect tab.count(css("[role=log] li")) == 1 and tab.is_disabled("Hint")
}

// These scores change if any of the opponent's moves or the hints do.
test "a whole night can be played on hints, and they beat each level" {
  set_time_limit(180s)
  (level, final) =
    each((Level.calf, "56 to 50"), (Level.bull, "61 to 48"), (Level.matriarch, "48 to 44"))

  tab = open_after("", setup: Setup { computer: level })
  tab.set_frame_rate(1)
  for _ in 0..24 {
    press_all(tab, "h enter")
    wait(6s)
  }

  expect text(tab, ".result h2, .final") == "The Ochre herd is better fed | {final}"
}
