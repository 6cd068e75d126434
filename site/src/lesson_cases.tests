// Each lesson, played on the page both badly and well.
import test_tabs { BrowserTab, css, wait }
import ./player {
  alarms, choose_lesson, lead, open_page, point, score, start_game, text, ticked, tint,
  tint_over_leader, tone, verdict,
}
import ./rules/lessons { Lesson }

with test_tabs

fn open_lesson(lesson: Lesson) -> BrowserTab {
  tab = open_page()
  choose_lesson(tab, lesson)
  tab
}

fn hinted(tab: BrowserTab) -> Text {
  tab.click("Hint")
  text(tab, "#tile")
}

fn last_cost(tab: BrowserTab, tile: Str) -> Text? {
  point(tab, tile)
  tab.texts(css(".costs li")).last()
}

fn failure(final: Str, round: Int) -> Text {
  "Not this time | {final} | It slipped away in round {round}. | Back to round {round} | See the cave"
}

fn pass(final: Str) -> Text { "Lesson passed | {final} | See the cave | Next lesson" }

test "lesson 1: the nearest salt isn't enough, and the walk is" {
  set_time_limit(120s)
  tab = open_page()
  tab.click("Start with a lesson")
  expect text(tab, "#round") == "Round 1 of 3"
  lead(tab, "C8xB8 C8-E6 E6xE5")
  expect verdict(tab) == failure("9 of 12 salt", 1)
  tab.click("Back to round 1")
  expect hinted(tab) == "Open floor at E6"
  lead(tab, "C8-E6 E6xE5 E6xF6")
  expect verdict(tab) == pass("12 of 12 salt")
  tab.click("Next lesson")
  expect text(tab, "#round, #title") == "Round 1 of 4 | What holds the roof"
  expect ticked(tab) == "Worth the walk"
}

test "lesson 2: the order matters, and its tick outlasts an undo, a failure, a new game and a reload" {
  set_time_limit(120s)
  tab = open_lesson(:roof)
  expect last_cost(tab, "C8") == "Asha would have to get clear."
  expect text(tab, "#gain, #loss, .cracks") == "+6 salt | 2 tiles closed | D7: 3 → 4 of 3, cracks"
  expect last_cost(tab, "D7") == "The roof would hold." and hinted(tab) == "Rose salt at D7"
  always(() => tab.count(css("#warning")) == 0, () => lead(tab, "D8xD7 D8xC8 D8-D6 D6xD5"))
  expect verdict(tab) == pass("18 of 18 salt")

  tab.click("Undo")
  expect ticked(tab) == "What holds the roof"
  choose_lesson(tab, :roof)
  lead(tab, "D8xC8 D8xD7")
  expect verdict(tab) == failure("12 of 18 salt", 1) and ticked(tab) == "What holds the roof"
  start_game(tab)
  expect score(tab) == "0 | Round 1 of 24 | 0" and ticked(tab) == "What holds the roof"
  tab.reload()
  expect ticked(tab) == "What holds the roof"
}

test "lesson 3: a warning leaves one move to get clear" {
  set_time_limit(120s)
  tab = open_lesson(:warning)
  notice = "The red roof falls after this move. Asha is in danger."
  lead(tab, "C7xD7")
  expect text(tab, "#warning") == notice and tone(tab) == "urgent"
  expect ["D6", "D7", "C5"].map(tile => tint(tab, tile)) == [:red, :red, :plain]
  expect tint_over_leader(tab, "C7") == :red
  lead(tab, "C7xC6")
  point(tab, "D10")
  expect text(tab, "#tile, #detail") == "Asha | Backed out, and is resting."
  expect verdict(tab) == failure("12 of 15 salt", 2)
  tab.click("Back to round 2")
  expect score(tab) == "6 | Round 2 of 4 | 0" and text(tab, "#warning") == notice
  expect hinted(tab) == "Open floor at C5"
  lead(tab, "C7-C5 C5xC4 C5xB5")
  expect verdict(tab) == pass("15 of 15 salt")
}

test "lesson 4: rubble shuts Asha in, unless she digs another way out" {
  set_time_limit(120s)
  tab = open_lesson(:way_out)
  lead(tab, "E8xF8")
  expect text(tab, "li.ochre") == "Asha eats 6 salt at F8. G6 cracks!"
  expect tint(tab, "E8") == :plain and alarms(tab, "E8") == "E8"
  lead(tab, "E8-E7")
  expect tab.texts(css("li.ochre"))
    .any(it => it.starts_with("Asha walks to E7.") and it.contains("Asha backs out."))
  for moves in ["E8xF8 E8xD8 E8-D8 D8xD7", "E8xD8 E8xF8 E8-C7 C7xD7"] {
    choose_lesson(tab, :way_out)
    lead(tab, moves)
    expect verdict(tab) == pass("13 of 13 salt")
  }
}

test "lesson 5: only a hint reveals that the wrong heap was cleared" {
  set_time_limit(120s)
  tab = open_lesson(:rubble)
  always(() => not tab.screen().contains("slipped"), () => lead(tab, "G6xF6"))
  expect text(tab, "#fed-ochre, li.ochre") == "0 | Asha clears F6. F5 cracks!"
  expect hinted(tab) == "" and tab.is_visible("It slipped away in round 1.")
  tab.click("Back to round 1")
  lead(tab, "G6xG7 G6-H6")
  expect hinted(tab) == "" and tab.is_visible("It slipped away in round 2.")
  choose_lesson(tab, :rubble)
  lead(tab, "G6xG7 G6-E7 E7xE8 E7xE6")
  expect verdict(tab) == pass("12 of 12 salt")
}

test "lesson 6: a fall with the last move costs nothing" {
  set_time_limit(120s)
  tab = open_lesson(:dawn)
  expect last_cost(tab, "E5") == "Asha would have to get clear."
  lead(tab, "E6xE7 E6-F5")
  expect last_cost(tab, "E5") == "It would fall too late to cost Ochre anything."
  expect text(tab, "#gain, #loss") == "+6 salt | 9 tiles closed"
  expect not text(tab, ".costs li").contains("Asha")
  lead(tab, "F5xE5")
  expect tint_over_leader(tab, "F5") == :red and alarms(tab, "F5") == "" and tone(tab) == "calm"
  expect text(tab, "#warning")
    == "The red roof falls after this move. No fall can cost Ochre anything now."
  lead(tab, "F5xF4")
  expect verdict(tab) == pass("13 of 13 salt") and text(tab, "li.ochre").contains("Asha backs out.")
}

// The first sentence about each of Slate's turns, in order.
fn slates_deeds(tab: BrowserTab) -> List<Text> {
  tab.texts(css("li.slate")).reversed().map(entry => "{entry.cut('.').0}")
}

test "lesson 7: Tembo eats more, unless his roof is brought down" {
  set_time_limit(120s)
  tab = open_lesson(:rival)
  lead(tab, "E6xD6 E6-F7 F7xG7 F7xF6")
  expect verdict(tab) == failure("13 to 18", 1)
  expect slates_deeds(tab) == [
    "Tembo eats 6 salt at H6",
    "Tembo eats 6 salt at J6",
    "Tembo eats 6 salt at I5",
    "Slate waits",
  ]
  tab.click("Back to round 1")
  expect hinted(tab) == "Gray salt at F6"
  lead(tab, "E6xF6 E6xD6")
  expect slates_deeds(tab) == ["Tembo eats 6 salt at I5", "Tembo eats 6 salt at J6"]
  point(tab, "I10")
  expect text(tab, "#tile, #detail") == "Tembo | Backed out, and is resting."
  lead(tab, "E6-F7 F7xG7")
  expect verdict(tab) == "Lesson passed | 13 to 12 | See the cave"
}
