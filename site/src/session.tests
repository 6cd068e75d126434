import test_tabs { BrowserTab, css, wait }
import ./player { click, last_move, open_after, start_game }
import ./rules/opponent { Level }
import ./rules/sketch
import ./slots { record_of }
import ./story

with test_tabs

// What a level would answer to D5-E5 in Kitum.
fn reply_of(level: Level) -> Move? {
  opponent.choose(sketch.play(night.replay(Record {}).game, "D5-E5"), level)?.move
}

// Whether the journal has just D5-E5 and the level's answer.
fn has_replied(tab: BrowserTab, level: Level) -> Bool {
  var record = record_of("D5-E5", Setup { computer: level })
  record.moves.push(reply_of(level) else panic("Slate has a move"))
  tab.texts(css("[role=log] li")) == story.entries(night.replay(record)).map(entry => entry.text)
}

// The tests below can tell the levels apart only while this holds.
test "each level has its own answer to D5-E5" { expect Set.of(Level.all.map(reply_of)).size == 3 }

test "the level that was chosen is the one that replies, even after a reload" {
  set_time_limit(120s)
  tab = open_after("")
  for level in Level.all {
    start_game(tab, choices: [level.label])
    click(tab, "E5")
    wait(3s)
    expect has_replied(tab, level) and tab.is_visible("Slate {level.label}")

    tab.click("Undo")
    tab.reload()
    click(tab, "E5")
    wait(3s)
    expect has_replied(tab, level)
  }
}

test "a hint is the Matriarch's move" {
  tab = open_after("D5-E5")
  tab.click("Hint")
  tab.press("enter")
  expect last_move(tab) == reply_of(:matriarch)
}
