// What can be seen at once, in windows of different shapes.
import test_tabs { BrowserTab, css }
import ./player { choose_lesson, lead, open_after, open_on_phone, open_page, point, text }
import ./rules/night { Setup }

with test_tabs

// The notice and the scales are both long: F4 is falling on two elephants, and I4 would catch more.
fn open_busy() -> BrowserTab { open_after("D5xD4 K6-K4 B6-B3 I8-J8 D5-E5 J8-I8 E5xF5") }

test "the cave fits a small laptop's window, with the scales beside it" {
  tab = open_busy()
  tab.resize(800, 600)
  point(tab, "I4")
  (cave, scales) = (tab.bounding_box(css("canvas")), tab.bounding_box(css(".scales")))
  expect cave.height <= 600.0 and scales.y + scales.height <= 600.0
}

const widths = [320, 480, 568, 639, 640, 700, 819, 820, 1000, 1400]
const heights = [320, 400, 600, 700, 850, 1100]

test "the cave fits any window, and is never narrower than on a small phone" {
  set_time_limit(120s)
  tab = open_page(has_touch_screen: each(false, true), frame_rate: 1)
  for width in widths {
    for height in heights {
      tab.resize(width, height)
      cave = tab.bounding_box(css("canvas"))
      expect cave.height <= F64(height) and cave.width >= 300.0
      expect not tab.overflows_horizontally(css("html"))
    }
  }
}

// A finger's aim outlasts a scroll, but a mouse has to stay on its tile.
fn expect_scales_in_sight(tab: BrowserTab, tile: Str) {
  for width in widths {
    for height in heights.filter(height => height >= 700 or (width >= 640 and height >= 400)) {
      tab.resize(width, height)
      point(tab, tile)
      (cave, scales) = (tab.bounding_box(css("canvas")), tab.bounding_box(css(".scales")))
      notes = tab.bounding_box(css(".notes"))
      bottom = scales.y + scales.height
      top = if scales.x >= cave.x + cave.width { scales.y } else { cave.y }
      expect bottom - top <= F64(height) and bottom <= notes.y + notes.height
    }
  }
}

test "a mouse can point at any tile and have all of the scales in sight" {
  set_time_limit(120s)
  expect_scales_in_sight(open_busy(), "I4")
}

test "so it can in a lesson, under a notice" {
  set_time_limit(120s)
  tab = open_page()
  choose_lesson(tab, :roof)
  lead(tab, "D8xC8")
  expect_scales_in_sight(tab, "D7")
}

fn is_in_sight(tab: BrowserTab, selector: Str, height: Int) -> Bool {
  box = tab.bounding_box(css(selector))
  box.y.round() >= 0.0 and (box.y + box.height).round() <= F64(height)
}

test "on a phone, a lesson opens with its goal and its cave in sight, and a hint can be read" {
  set_time_limit(120s)
  (width, height) = each((320, 568), (390, 700), (568, 320), (667, 375), (844, 390))
  tab = open_on_phone((width, height))
  choose_lesson(tab, :rival)
  expect is_in_sight(tab, "#goal", height) and is_in_sight(tab, "canvas", height)
  expect not tab.overflows_horizontally(css("html"))
  tab.click("Hint")
  expect is_in_sight(tab, "#goal", height) and is_in_sight(tab, "canvas", height)
  lead(tab, "E6xD6")
  tab.click("Hint")
  expect is_in_sight(tab, ".slip", height)

  // The goal and the cave fill the shortest screen by themselves.
  if height > 320 {
    expect is_in_sight(tab, "#goal", height) and is_in_sight(tab, "canvas", height)
  }
}

test "a head start's clock fits beside the scores, and the cave doesn't jump when round 1 begins" {
  tab = open_after("B6xC6 D8xD7", setup: Setup { computer: :matriarch, head_start: 3 })
  (width, height) = each((320, 568), (640, 400), (1280, 800))
  tab.resize(width, height)
  expect not tab.overflows_horizontally(css(".scores"))
  (scores, cave) = (tab.bounding_box(css(".scores")), tab.bounding_box(css("canvas")))
  for key in ["right", "enter"] { tab.press(key) }
  expect tab.is_visible("Round 1 of 24")
  expect tab.bounding_box(css(".scores")) == scores and tab.bounding_box(css("canvas")) == cave
}

test "the page fits, and clicks land on the right tile, at any size" {
  tab = open_after("D5-E5 I5xI4 E5xF5")
  for (width, height) in [(320, 600), (390, 800), (844, 390), (1366, 640), (1920, 1080)] {
    tab.resize(width, height)
    expect not tab.overflows_horizontally(css("html"))
    expect tab.bounding_box(css("canvas")).height <= F64(height)
    point(tab, "L3")
    expect text(tab, "#tile") == "Rose salt at L3"
  }
}
