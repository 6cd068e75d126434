import test_tabs { css, wait }
import ./player {
  choose_lesson, click, lead, open_after, open_page, play, point, score, text, verdict,
}
import ./rules/night { Setup }
import ./rules/sketch { idle_rounds }

with test_tabs

test "the better-fed herd wins when the last round ends" {
  tab = open_after("{idle_rounds(22)} B6xA6 I8-J8 D8-C8")
  expect tab.count(css(".result")) == 0
  click(tab, "J6")
  wait(3s)
  expect text(tab, ".result h2, .result p")
    == "The Slate herd is better fed | 1 to 3 | The roof held all night, and 130 salt is left in the walls."
  tab.click("See the cave")
  click(tab, "C6")
  expect score(tab) == "1 | Round 24 of 24 | 3" and tab.count(css(".result")) == 0
}

test "the result counts the falls, and the salt that's left" {
  idling = "I8-J8 D8-C8 J8-I8 C8-D8 ".repeat(10)
  tab = open_after("D5-E5 I5xI4 E5xF5 I5-H5 E5-E7 {idling} I8-J8 D8-C8")
  play(tab, "J8-I8")
  expect text(tab, "#prompt") == "The night is over."
  expect verdict(tab)
    .contains("| 6 to 1 | The roof fell 2 times, and 118 salt is left in the walls. |")
}

// "See the cave" is about to appear over F6.
test "a double click on the last move doesn't dismiss the result" {
  tab = open_after("{idle_rounds(22)} B6xA6 I5-G6 D8-C8")
  point(tab, "F6")
  for _ in 0..2 {
    tab.pointer_down()
    tab.pointer_up()
  }

  wait(3s)
  expect text(tab, ".result h2") == "The Ochre herd is better fed"
}

// `point` fails if anything lies over the cave.
test "no part of the result comes under the pointer until a moment after the last move" {
  tab = open_after("{idle_rounds(22)} B6xA6 I8-J8 D8-C8")
  tab.set_reduced_motion(each(false, true))
  click(tab, "J6")
  wait(400ms)
  for tile in ["F6", "G6", "E4", "H5"] { point(tab, tile) }
  wait(3s)
  tab.click("See the cave")
  expect tab.count(css(".result")) == 0
}

test "equal herds draw, and can play again" {
  tab = open_after("{idle_rounds(22)} B6xA6 K6xL6 D8-C8 I8-J8")
  wait(3s)
  expect text(tab, ".result h2") == "The herds are equally well fed"
  tab.click("Play again")
  tab.click("Enter the cave")
  expect score(tab) == "0 | Round 1 of 24 | 0" and tab.count(css(".result")) == 0
}

test "against the computer, the result also says how it went for you" {
  (ending, said) = each(
    ("B6xC6 K6xL6", "The Ochre herd is better fed | You win."),
    ("B6xA6 K6xJ6", "The Slate herd is better fed | You lose."),
    ("B6xA6 K6xL6", "The herds are equally well fed | It's a draw."),
  )

  tab = open_after("{idle_rounds(22)} {ending} D8-C8 I8-J8", setup: Setup {})
  wait(2s)
  expect text(tab, ".result h2, #outcome") == said
}

test "a failed lesson offers the round that it slipped away in, and a passed one the next lesson" {
  set_time_limit(120s)
  tab = open_page()
  choose_lesson(tab, :walk)
  lead(tab, "C8-E6 E6xE5 E6-D6")
  expect verdict(tab)
    == "Not this time | 6 of 12 salt | It slipped away in round 3. | Back to round 3 | See the cave"
  tab.click("Back to round 3")
  expect score(tab) == "6 | Round 3 of 3 | 0"
  lead(tab, "E6xF6")
  expect verdict(tab) == "Lesson passed | 12 of 12 salt | See the cave | Next lesson"
}

test "a finished game's result comes back after a lesson's was dismissed" {
  set_time_limit(120s)
  tab = open_after("{idle_rounds(22)} B6xA6 K6xL6 D8-C8 I8-J8")
  choose_lesson(tab, :walk)
  lead(tab, "C8-E6 E6xE5 E6xF6")
  tab.click("See the cave")
  tab.click("Back to my game")
  expect verdict(tab).starts_with("The herds are equally well fed | 1 to 1")
}
