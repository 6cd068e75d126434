// Helpers that read and write the browser's storage, as another tab or an earlier visit would.
import json
import test_tabs { BrowserTab }
import ./rules/kept { Progress }
import ./rules/night { Record, Setup }
import ./rules/sketch

// These aren't taken from session.stet, so that a test fails if a key there is changed.
pub table Slot | key: Str {
  game         | "salt-cave"
  progress     | "salt-cave-lessons"
}

pub fn stored(tab: BrowserTab, slot: Slot) -> Text? { tab.stored(:local, slot.key) }

// A tab that's frozen in the background doesn't hear what another one saves.
pub fn store(tab: BrowserTab, slot: Slot, text: Str, is_heard: Bool = true) {
  tab.store(:local, slot.key, text, is_heard: is_heard)
}

pub fn store_game(tab: BrowserTab, record: Record, is_heard: Bool = true) {
  store(tab, :game, json.encode(record), is_heard: is_heard)
}

pub fn store_progress(tab: BrowserTab, progress: Progress, is_heard: Bool = true) {
  store(tab, :progress, json.encode(progress), is_heard: is_heard)
}

// The saved game that has moves such as "D5-E5 I5xI4".
pub fn record_of(moves: Str, setup: Setup) -> Record {
  var record = Record { setup }
  for written in moves.words() {
    record.moves.push(sketch.move_in(night.replay(record).game, written))
  }

  expect night.replay(record).turns.size == record.moves.size
  record
}
