import test_tabs { wait }
import ./player { choose_lesson, lead, open_page, point, score, text, verdict }
import ./rules/lessons { Lesson }

with test_tabs

test "every lesson can be passed on hints alone" {
  set_time_limit(120s)
  lesson = each(Lesson.all)
  tab = open_page()
  choose_lesson(tab, lesson)
  for _ in 0..lesson.rounds {
    tab.press("h")
    expect text(tab, "#slip") == ""
    tab.press("enter")
    wait(3s)
  }

  expect verdict(tab).starts_with("Lesson passed")
}

test "a hint in a lost lesson drops the aim, and offers the round that lost it" {
  tab = open_page()
  choose_lesson(tab, :rubble)
  lead(tab, "G6xG7 G6-H6 H6-I6")
  point(tab, "J6")
  tab.press("h")
  expect text(tab, "#slip, #tile") == "It slipped away in round 2."
  tab.click("Back to round 2")
  expect score(tab) == "0 | Round 2 of 4 | 0" and text(tab, "#slip") == ""
}

test "one hint doesn't give away the next mistake" {
  tab = open_page()
  choose_lesson(tab, :walk)
  lead(tab, "C8xB8")
  tab.click("Hint")
  expect text(tab, "#slip") == "It slipped away in round 1."
  tab.click("Undo")
  lead(tab, "C8-C7")
  expect text(tab, "#slip") == ""
}
