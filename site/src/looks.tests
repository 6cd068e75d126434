// A tap's look counts only for the position in which it was made.
import test_tabs { BrowserTab, wait }
import ./player { open_after, score, text, touch }
import ./rules/night { Setup }

with test_tabs

fn start_again(tab: BrowserTab) {
  for control in ["New", "Enter the cave"] { tab.tap(control) }
}

fn scores_after_two_taps(tab: BrowserTab, tile: Str) -> List<Text> {
  List.filled_by(2, _ => {
    touch(tab, tile)
    text(tab, "#fed-ochre, #fed-slate")
  })
}

test "a look doesn't outlast a new game or an Undo" {
  tab = open_after("")
  touch(tab, "C6")
  start_again(tab)
  expect scores_after_two_taps(tab, "C6") == ["0 | 0", "3 | 0"]
  for tile in ["J6", "J6", "D7"] { touch(tab, tile) }
  for _ in 0..2 { tab.tap("Undo") }
  expect scores_after_two_taps(tab, "D7") == ["0 | 0", "3 | 0"]
}

test "a look doesn't outlast a reply, and Hint's aim takes one tap" {
  tab = open_after("", setup: Setup { computer: :matriarch })
  for tile in ["C6", "C6", "D7"] { touch(tab, tile) }
  expect score(tab) == "3 | Round 1 of 24 | 0"
  wait(3s)
  expect scores_after_two_taps(tab, "D7") == ["3 | 0", "6 | 0"]
  start_again(tab)
  tab.tap("Hint")
  touch(tab, "G6")
  expect text(tab, "[role=log] li").starts_with("Asha walks to G6.")
}
