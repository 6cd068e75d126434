// What a finger's first tap on a dig brings into sight.
import test_tabs { BoundingBox, BrowserTab, css }
import ./player { choose_lesson, open_on_phone, score, text, touch }
import ./rules/forecast
import ./rules/game { head_starts }
import ./rules/grid
import ./rules/maps { Site }
import ./rules/night { Record, Setup }
import ./rules/random_play { play_recklessly }
import ./slots { record_of }
import ./wording

with test_tabs

const cave = css("canvas")
const invitation = css("b", text: "Tap it again to go ahead.")

fn bottom(box: BoundingBox) -> F64 { box.y + box.height }

// The salt, the tiles closed and who would have to get clear, if anyone would.
fn costs(tab: BrowserTab) -> List<Text> {
  [css("#gain"), css("#loss"), css(".costs li", showing: "get clear")].filter(
    target => tab.count(target) > 0
  )
}

fn expect_invitation_last(tab: BrowserTab) {
  for cost in costs(tab) {
    expect bottom(tab.bounding_box(cost)) <= tab.bounding_box(invitation).y
  }
}

// Taps once. All that matters has to be in sight, with the cave where it was.
fn expect_a_full_look(tab: BrowserTab, tile: Str, height: Int) {
  before = tab.bounding_box(cave)
  touch(tab, tile)
  expect tab.bounding_box(cave) == before
  for target in [cave, css("#state"), css("#offer"), invitation] + costs(tab) {
    box = tab.bounding_box(target)
    expect box.y >= 0.0 and bottom(box) <= F64(height)
  }

  expect_invitation_last(tab)
  expect not tab.overflows_horizontally(css("html, .scales"))
}

test "a phone shows what F5 costs before it invites a second tap" {
  set_time_limit(120s)
  (width, height) = each((360, 640), (390, 664), (412, 780), (320, 568))
  tab = open_on_phone((width, height), game: record_of("D5-E5 I8-J8", Setup { computer: none }))
  if height >= 640 { expect_a_full_look(tab, "F5", height) } else { touch(tab, "F5") }
  expect_invitation_last(tab)
  expect costs(tab).flat_map(cost => tab.texts(cost))
    == ["+6 salt", "3 tiles closed", "Asha would have to get clear."]
  touch(tab, "F5")
  expect score(tab) == "6 | Round 2 of 24 | 0"
}

test "so it does under a head start's notice" {
  tab = open_on_phone((360, 640), game: record_of("D5xD4", Setup { computer: none, head_start: 3 }))
  expect_a_full_look(tab, "D6", 640)
  expect text(tab, "#warning") == "The amber roof falls once both herds have moved."
  expect costs(tab).flat_map(cost => tab.texts(cost))
    == ["+1 salt", "4 tiles closed", "Asha would have to get clear."]
  expect not tab.has_text(css(".scales"), "Bibi")
}

data Look { record: Record, tile: Text, notice_size: Int }

// For each number of elephants that a dig catches in some random games, the one with the longest
// notice.
fn wordiest_looks() -> List<Look> {
  var looks = Map<Int, Look>()
  for seed in 0..48 {
    head_start = head_starts[seed / 4 % 4]
    setup = Setup { site: Site.all[seed % 4], seed: u32(seed), computer: none, head_start }
    var record = Record { setup }
    for turn in play_recklessly(night.replay(record).game, seed) {
      game = turn.before
      notice = wording.notice(game) else ""
      for move in game.moves() {
        :dig(_, block) = move else continue
        caught = forecast.weigh(game, block)?.caught.size else panic("a dig can be weighed")
        if notice.size > (looks.get(caught)?.notice_size else -1) {
          looks[caught] = Look { record, tile: grid.name(block), notice_size: notice.size }
        }
      }

      record.moves.push(turn.move)
    }
  }

  looks.values()
}

const phones = [(360, 640), (375, 667), (430, 640), (480, 720), (640, 700), (768, 900)]

test "the longest notices and warnings fit any upright phone of 360 by 640 or more" {
  set_time_limit(120s)
  looks = wordiest_looks()
  expect looks.size >= 4 and looks.any(look => look.notice_size > 100)
  for look in looks {
    tab = open_on_phone((360, 640), game: look.record)
    for (width, height) in phones {
      tab.resize(width, height)
      expect_a_full_look(tab, look.tile, height)
      tab.press("escape")
    }

    tab.close()
  }
}

test "a tap doesn't shift the cave on a page that's scrolled to its end" {
  set_time_limit(120s)
  tab = open_on_phone((412, 915), game: record_of("D5xD4", Setup { computer: none, head_start: 3 }))
  for tile in ["D6", "C8", "D6", "G9"] {
    tab.scroll_by(css("#state"), 0.0, 2000.0)
    before = tab.bounding_box(cave)
    touch(tab, tile)
    expect tab.bounding_box(cave) == before
  }
}

test "the invitation comes after the costs on any screen, in a game or a lesson" {
  set_time_limit(120s)
  tab = open_on_phone((390, 664), game: record_of("D5-E5 I8-J8", Setup { computer: none }))
  is_lesson = each(false, true)
  if is_lesson { choose_lesson(tab, :warning) }
  touch(tab, if is_lesson { "D7" } else { "F5" })
  expect costs(tab).size == 3 and text(tab, ".scales").ends_with("Tap it again to go ahead.")
  for (width, height) in [
    (320, 568), (390, 664), (568, 320), (844, 390), (768, 1024), (1280, 800),
  ] {
    tab.resize(width, height)
    expect_invitation_last(tab)
  }
}
