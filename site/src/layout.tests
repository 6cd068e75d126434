// What can be seen at once, in windows of different shapes.
import test_tabs { BrowserTab, css }
import ./player { open_after, point }

with test_tabs

// The notice and the scales are both long: F4 is falling on two elephants, and I4 would catch more.
fn open_busy() -> BrowserTab { open_after("D5xD4 K6-K4 B6-B3 I8-J8 D5-E5 J8-I8 E5xF5") }

test "the cave fits a small laptop's window, with the scales beside it" {
  tab = open_busy()
  tab.resize(800, 600)
  point(tab, "I4")
  (cave, scales) = (tab.bounding_box(css("canvas")), tab.bounding_box(css(".scales")))
  expect cave.height <= 600.0 and scales.y + scales.height <= 600.0
}
