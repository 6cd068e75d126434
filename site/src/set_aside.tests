// The game that waits while a lesson is open.
import test_tabs { css, wait }
import ./player { choose_lesson, click, lead, open_after, open_page, point, score, text }
import ./rules/night { Setup }
import ./slots { stored }

with test_tabs

test "the game waits through a lesson, a reload and a canceled new game, and then goes on" {
  set_time_limit(120s)
  tab = open_page()
  click(tab, "E5")
  set_aside = stored(tab, :game)
  choose_lesson(tab, :warning)
  lead(tab, "C7xD7")
  tab.reload()
  second = open_page()
  tab.click("New")
  expect tab.is_visible("This ends the game that you're playing.")
  tab.click("Cancel")
  for either in [tab, second] {
    expect score(either) == "6 | Round 2 of 4 | 0" and text(either, "#title") == "A round's warning"
  }

  wait(3s)
  expect stored(tab, :game) == set_aside
  tab.click("Back to my game")
  point(tab, "E5")
  expect text(tab, "#round, #tile") == "Round 1 of 24 | Asha at E5"
  wait(3s)
  expect text(second, "li.slate") == "Tembo walks to H5. The 1 at I4 would have overloaded J4."
}

test "a new game leaves the lesson, with no warning if the game set aside hasn't begun" {
  tab = open_after("", setup: Setup { site: :ngwarisha, computer: :bull })
  choose_lesson(tab, :walk)
  click(tab, "B8")
  tab.click("New")
  expect not tab.is_visible("This ends the game that you're playing.")
  expect tab.is_checked("Ngwarisha") and tab.is_checked("Bull")
  tab.click("Enter the cave")
  wait(3s)
  expect score(tab) == "0 | Round 1 of 24 | 0" and tab.count(css("[role=log] li")) == 0
}
