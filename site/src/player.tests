// Helpers that use the page as a player does.
import json
import test_tabs { BrowserTab, TestColor, becomes_true, css, open_blank_tab, wait }
import ./rules/game { Move }
import ./rules/grid
import ./rules/kept { Progress }
import ./rules/lessons { Lesson }
import ./rules/night { Record, Setup }
import ./rules/sketch
import ./slots { record_of, store_game, store_progress, stored }

const cave = css("canvas")

// Opens a tab, after storing any `game` and `progress`. Fewer frames make a test's waits quicker.
pub fn open_page(
  game: Record? = none,
  progress: Progress? = none,
  size: (Int, Int) = (1280, 800),
  has_touch_screen: Bool = false,
  frame_rate: Int = 2,
) -> BrowserTab {
  tab = open_blank_tab()
  if has_touch_screen { tab.add_touch_screen() }
  tab.resize(size.0, size.1)
  tab.set_frame_rate(frame_rate)
  if game is some(record) { store_game(tab, record) }
  if progress is some(lessons) { store_progress(tab, lessons) }
  tab.visit("/")
  tab
}

// Opens the page after some moves, in Kitum for two people unless `setup` says otherwise.
pub fn open_after(moves: Str, setup: Setup = Setup { computer: none }) -> BrowserTab {
  open_page(game: record_of(moves, setup), frame_rate: 5)
}

pub fn open_on_phone(size: (Int, Int), game: Record? = none) -> BrowserTab {
  open_page(game: game, size: size, has_touch_screen: true, frame_rate: 1)
}

// Goes through New, and changes just the `choices`, such as "Bull". A finger leaves the mouse
// alone.
pub fn start_game(tab: BrowserTab, choices: [Str] = [], by_finger: Bool = false) {
  for control in ["New"] + choices + ["Enter the cave"] {
    if by_finger { tab.tap(control) } else { tab.click(control) }
  }
}

pub fn choose_lesson(tab: BrowserTab, lesson: Lesson) {
  tab.click("Lessons")
  tab.click(lesson.title)
}

// The titles that have a tick in the list of lessons.
pub fn ticked(tab: BrowserTab) -> Text {
  tab.press("l")
  titles = text(tab, "dialog li:has(.tick) button")
  tab.click("Close")
  titles
}

// Makes moves such as "B6xC6 D5-E5", each with the elephant that's named.
pub fn play(tab: BrowserTab, moves: Str) {
  for written in moves.words() {
    click(tab, written[..2])
    click(tab, written[3..])
  }
}

// Makes Asha's moves, such as "C8-E6 E6xE5", and gives Slate time to answer each.
pub fn lead(tab: BrowserTab, moves: Str) {
  for written in moves.words() {
    click(tab, written[3..])
    wait(3s)
  }
}

// All that the result says and offers, once the night has run out.
pub fn verdict(tab: BrowserTab) -> Text {
  expect becomes_true(10s, () => tab.count(css(".result")) == 1)
  text(tab, ".result h2, .result p, .result button")
}

// Where a tile is on the screen. The offsets are from its middle, in hundredths of a tile.
pub fn place(tab: BrowserTab, tile: Str, dx: F64 = 0.0, dy: F64 = 0.0) -> (F64, F64) {
  spot = sketch.at(tile)
  scale = tab.bounding_box(cave).width / 1300.0
  ((F64(grid.column(spot) * 100) + dx) * scale, (F64(grid.row(spot) * 100 + 10) + dy) * scale)
}

pub fn point(tab: BrowserTab, tile: Str) {
  (x, y) = place(tab, tile)
  tab.point_at(cave, x, y)
}

pub fn click(tab: BrowserTab, tile: Str) {
  point(tab, tile)
  tab.pointer_down()
  tab.pointer_up()
}

pub fn drag(tab: BrowserTab, from: Str, to: Str) {
  point(tab, from)
  tab.pointer_down()
  point(tab, to)
  tab.pointer_up()
}

pub fn touch(tab: BrowserTab, tile: Str) {
  (x, y) = place(tab, tile)
  tab.finger_down(cave, x, y)
  tab.finger_up()
}

pub fn press_all(tab: BrowserTab, keys: Str) {
  for key in keys.words() { tab.press(key) }
}

pub fn text(tab: BrowserTab, selector: Str) -> Text { tab.texts(css(selector)).join(" | ") }

pub fn score(tab: BrowserTab) -> Text { text(tab, "#fed-ochre, #fed-slate, #round") }

// The tile that the scales name, such as "E5".
pub fn aimed_tile(tab: BrowserTab) -> Text {
  text(tab, "#tile").cut_last(' ').1 else panic("the scales name the tile")
}

// The class that gives the notice its colors.
pub fn tone(tab: BrowserTab) -> Text? { tab.attribute(css("#warning"), "class") }

pub fn last_move(tab: BrowserTab) -> Move? {
  record = try json.try_decode<Record>(try stored(tab, :game))
  record.moves.last()
}

// The color of the canvas at a tile, once it has been painted.
pub fn color(tab: BrowserTab, tile: Str, dx: F64 = 0.0, dy: F64 = 0.0) -> TestColor {
  (x, y) = place(tab, tile, dx: dx, dy: dy)
  tab.color_at(cave, x, y)
}

pub type Tint = plain | amber | red

// How the roof over a tile of empty floor is marked. No crack, grit or alarm reaches this spot.
pub fn tint(tab: BrowserTab, tile: Str) -> Tint { tint_of(color(tab, tile, dx: 30.0, dy: 40.0)) }

// The same for the leading elephant's tile, where its ring covers that spot.
pub fn tint_over_leader(tab: BrowserTab, tile: Str) -> Tint {
  tint_of(color(tab, tile, dx: -41.0, dy: -41.0))
}

fn tint_of(seen: TestColor) -> Tint {
  if seen.r < 110 { :plain } else if seen.g > seen.r * 2 / 3 { :amber } else { :red }
}

// Those of the tiles that have a white "!" on a red disc over them.
pub fn alarms(tab: BrowserTab, tiles: Str) -> Text {
  wait(3s)
  tiles.words()
    .list()
    .filter(tile => {
      disc = color(tab, tile, dx: 8.0, dy: -46.0)
      stroke = color(tab, tile, dy: -49.0)
      disc.r > 200 and disc.g < 60 and stroke.g > 150
    })
    .join(" ")
}

// Those of the tiles that have a red dot.
pub fn red_dots(tab: BrowserTab, tiles: Str) -> Text {
  wait(1s)
  tiles.words()
    .list()
    .filter(tile => {
      seen = color(tab, tile)
      seen.r > 230 and seen.g < 60
    })
    .join(" ")
}

// A pillar's lamps, as "g" for green, "a" for amber, "r" for red and "-" for unlit.
pub fn lamps(tab: BrowserTab, tile: Str, count: Int) -> Text {
  gap = min(14.0, 84.0 / F64(count))
  List
    .filled_by(count, lamp => {
      seen = color(tab, tile, dx: (F64(lamp) - F64(count - 1) / 2.0) * gap, dy: 35.0)
      if seen.r < 120 {
        "-"
      } else if seen.g > seen.r {
        "g"
      } else if seen.g > 150 {
        "a"
      } else {
        "r"
      }
    })
    .join("")
}
