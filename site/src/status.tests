import test_tabs { BrowserTab, wait }
import ./player { Tint, click, open_after, text, tint }
import ./rules/sketch { idle_rounds }

with test_tabs

// How the floor along row 3 looks, from E3 to G3. Only F3 rests on F4.
fn row_three(tab: BrowserTab) -> List<Tint> {
  wait(4s)
  ["E3", "F3", "G3"].map(tile => tint(tab, tile))
}

test "a crack is shown in amber and then in red, with who is under it" {
  tab = open_after("D5-E5 I8-J8")
  expect text(tab, "#warning") == "" and row_three(tab) == [:plain, :plain, :plain]
  click(tab, "F5")
  expect text(tab, "#warning")
    == "The amber roof falls once both herds have moved. Asha is in danger."
  expect row_three(tab) == [:plain, :amber, :plain]
  click(tab, "L6")
  expect text(tab, "#warning") == "The red roof falls after this move. Asha is in danger."
  expect row_three(tab) == [:plain, :red, :plain]
  click(tab, "E7")
  expect text(tab, "#warning") == "" and row_three(tab) == [:plain, :plain, :plain]
}

test "two cracks a turn apart each get their own time" {
  tab = open_after("D5-E5 I5xI4 E5xF5")
  expect text(tab, "#warning")
    == "The red roof falls after this move, and the amber after the next. Asha is in danger."
  expect text(tab, "#prompt") == "Slate's turn. Walk to a dot, or dig a marked block."
}

test "a late crack is said to fall only if it has time to" {
  tab = open_after("{idle_rounds(22)} D8-C8 I5xI4")
  expect text(tab, "#warning")
    == "The amber roof falls once both herds have moved. No fall can cost Ochre anything now."
  tab.click("Undo")
  for tile in ["L6", "D4"] { click(tab, tile) }
  expect text(tab, "[role=log] li").starts_with("Asha eats 1 salt at D4. C4 cracks!")
  expect text(tab, "#warning") == "No fall can cost Slate anything now."
}
