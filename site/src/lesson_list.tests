import test_tabs { css, wait }
import ./player {
  choose_lesson, click, color, lead, open_after, open_page, point, score, text, ticked,
}

with test_tabs

test "the list has each lesson's title, rounds and goal" {
  tab = open_page()
  tab.press("l")
  expect tab.texts(css("dialog li button, dialog li small")).chunks(2).map(it => it.join(": ")) == [
    "Worth the walk: 3 rounds · Eat 12 salt",
    "What holds the roof: 4 rounds · Eat 18 salt",
    "A round's warning: 4 rounds · Eat 15 salt",
    "The way out: 4 rounds · Eat 13 salt",
    "Rubble: 4 rounds · Eat 12 salt",
    "Almost dawn: 4 rounds · Eat 13 salt",
    "Bring it down: 4 rounds · Finish better fed than Slate",
  ]
}

test "choosing a lesson starts it afresh, even if it's the one that's open" {
  tab = open_page()
  choose_lesson(tab, :warning)
  expect text(tab, "#title, #goal") == "A round's warning | Eat 15 salt"
  expect text(tab, "#idea") == Lesson.warning.idea()
  lead(tab, "C7xD7")
  expect score(tab) == "6 | Round 2 of 4 | 0"
  choose_lesson(tab, :warning)
  expect score(tab) == "0 | Round 1 of 4 | 0"
  point(tab, "C10")
  expect text(tab, "#tile, #detail") == "Bibi | Sleeps through this lesson."
}

test "a lesson is offered until the game has a move, or a lesson has been passed" {
  tab = open_page()
  click(tab, "C6")
  expect not tab.is_visible("Start with a lesson")
  tab.click("Undo")
  tab.click("Start with a lesson")
  expect text(tab, "#round, #title") == "Round 1 of 3 | Worth the walk"
  expect not tab.is_visible("Start with a lesson") and ticked(tab) == ""
  lead(tab, "C8-E6 E6xE5 E6xF6")
  tab.click("Back to my game")
  expect score(tab) == "0 | Round 1 of 24 | 0" and not tab.is_visible("Start with a lesson")
  expect ticked(tab) == "Worth the walk"
}

test "going back to the game doesn't act out its last move again" {
  tab = open_after("B6xC6")
  tab.set_frame_rate(10)
  wait(200ms)
  eaten = color(tab, "C6", dx: -18.0)
  choose_lesson(tab, :walk)
  wait(200ms)
  tab.click("Back to my game")
  wait(200ms)
  expect color(tab, "C6", dx: -18.0) == eaten
}

test "the aim isn't carried into a lesson, or out of one" {
  tab = open_page()
  for control in ["Start with a lesson", "Back to my game"] {
    tab.press("right")
    expect text(tab, "#tile") != ""
    tab.press_in(control, "enter")
    expect text(tab, "#tile") == ""
  }
}
