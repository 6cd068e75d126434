// The page's own moves, and Undo. saving.tests and tabs.tests have the rest of the session.
import test_tabs { BrowserTab, css, wait }
import ./player { click, last_move, open_after, score, start_game }
import ./rules/opponent { Level }
import ./rules/sketch { ochre_under_a_fall }
import ./slots { record_of }
import ./story

with test_tabs

// What a level would answer to D5-E5 in Kitum.
fn reply_of(level: Level) -> Move? {
  opponent.choose(sketch.play(night.replay(Record {}).game, "D5-E5"), level)?.move
}

// Whether the journal has just D5-E5 and the level's answer.
fn has_replied(tab: BrowserTab, level: Level) -> Bool {
  var record = record_of("D5-E5", Setup { computer: level })
  record.moves.push(reply_of(level) else panic("Slate has a move"))
  tab.texts(css("[role=log] li")) == story.entries(night.replay(record)).map(entry => entry.text)
}

// The tests below can tell the levels apart only while this holds.
test "each level has its own answer to D5-E5" { expect Set.of(Level.all.map(reply_of)).size == 3 }

test "the level that was chosen is the one that replies, even after a reload" {
  set_time_limit(120s)
  tab = open_after("")
  for level in Level.all {
    start_game(tab, choices: [level.label])
    click(tab, "E5")
    wait(3s)
    expect has_replied(tab, level) and tab.is_visible("Slate {level.label}")

    tab.click("Undo")
    tab.reload()
    click(tab, "E5")
    wait(3s)
    expect has_replied(tab, level)
  }
}

test "a hint is the Matriarch's move" {
  tab = open_after("D5-E5")
  tab.click("Hint")
  tab.press("enter")
  expect last_move(tab) == reply_of(:matriarch)
}

test "the computer replies, and its herd can't be moved by hand meanwhile" {
  tab = open_after("", setup: Setup {})
  for tile in ["C6", "J6"] { click(tab, tile) }
  expect score(tab) == "3 | Round 1 of 24 | 0"
  wait(3s)
  expect tab.is_visible("Round 2 of 24")
}

test "undo takes back the computer's reply too, or stops it from coming" {
  tab = open_after("", setup: Setup {})
  for thinking in [4s, 0s] {
    expect tab.is_disabled("Undo")
    click(tab, "C6")
    wait(thinking)
    tab.click("Undo")
    wait(4s)
    expect score(tab) == "0 | Round 1 of 24 | 0" and tab.count(css("[role=log] li")) == 0
  }
}

test "a herd that's all resting waits by itself, and undo goes back past the waiting" {
  tab = open_after(ochre_under_a_fall)
  click(tab, "L6")
  expect tab.is_visible("Ochre can't move, and has to wait.")
  wait(3s)
  expect tab.texts(css("[role=log] li"))[0].starts_with("Ochre has to wait.")
  tab.click("Undo")
  wait(3s)
  expect score(tab) == "7 | Round 6 of 24 | 0"
}
