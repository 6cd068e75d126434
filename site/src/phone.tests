// What a finger's first tap on a dig brings into sight.
import test_tabs { BoundingBox, BrowserTab, css }
import ./player { open_on_phone, record_of, score, text, touch }
import ./rules/night { Setup }

with test_tabs

const cave = css("canvas")
const invitation = css("b", text: "Tap it again to go ahead.")

fn bottom(box: BoundingBox) -> F64 { box.y + box.height }

// The salt, the tiles closed and who would have to get clear, if anyone would.
fn costs(tab: BrowserTab) -> List<Text> {
  [css("#gain"), css("#loss"), css(".costs li", showing: "get clear")].filter(
    target => tab.count(target) > 0
  )
}

fn expect_invitation_last(tab: BrowserTab) {
  for cost in costs(tab) {
    expect bottom(tab.bounding_box(cost)) <= tab.bounding_box(invitation).y
  }
}

// Taps once. All that matters has to be in sight, with the cave where it was.
fn expect_a_full_look(tab: BrowserTab, tile: Str, height: Int) {
  before = tab.bounding_box(cave)
  touch(tab, tile)
  expect tab.bounding_box(cave) == before
  for target in [cave, css("#state"), css("#offer"), invitation] + costs(tab) {
    box = tab.bounding_box(target)
    expect box.y >= 0.0 and bottom(box) <= F64(height)
  }

  expect_invitation_last(tab)
  expect not tab.overflows_horizontally(css("html, .scales"))
}

test "a phone shows what F5 costs before it invites a second tap" {
  set_time_limit(120s)
  (width, height) = each((360, 640), (390, 664), (412, 780), (320, 568))
  tab = open_on_phone(record_of("D5-E5 I8-J8", Setup { computer: none }), width, height)
  if height >= 640 { expect_a_full_look(tab, "F5", height) } else { touch(tab, "F5") }
  expect_invitation_last(tab)
  expect costs(tab).flat_map(cost => tab.texts(cost))
    == ["+6 salt", "3 tiles closed", "Asha would have to get clear."]
  touch(tab, "F5")
  expect score(tab) == "6 | Round 2 of 24 | 0"
}

test "so it does under a head start's notice" {
  tab = open_on_phone(record_of("D5xD4", Setup { computer: none, head_start: 3 }), 360, 640)
  expect_a_full_look(tab, "D6", 640)
  expect text(tab, "#warning") == "The amber roof falls once both herds have moved."
  expect costs(tab).flat_map(cost => tab.texts(cost))
    == ["+1 salt", "4 tiles closed", "Asha would have to get clear."]
  expect not tab.has_text(css(".scales"), "Bibi")
}
