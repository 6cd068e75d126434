import test_tabs { BrowserTab, wait }
import ./player { Tint, click, color, lamps, open_after, text, tint }
import ./rules/sketch { idle_rounds }

with test_tabs

// In Kitum, F4 carries F3, E4 and itself. Eating F5 hands it E5 and F5 too, which is one too many,
// and hands F6 to F7.
test "the lamps show each pillar's load, before and after a dig" {
  tab = open_after("D5-E5 I8-J8")
  wait(1s)
  expect [lamps(tab, "F4", 4), lamps(tab, "G5", 3), lamps(tab, "F7", 5)] == ["ggg-", "aaa", "gg---"]
  click(tab, "F5")
  wait(2s)
  expect [lamps(tab, "F4", 5), lamps(tab, "G5", 3), lamps(tab, "F7", 5)]
    == ["aaaar", "aaa", "ggg--"]
}

// How the floor along row 3 looks, from E3 to G3. Only F3 rests on F4.
fn row_three(tab: BrowserTab) -> List<Tint> {
  wait(4s)
  ["E3", "F3", "G3"].map(tile => tint(tab, tile))
}

test "a crack is shown in amber and then in red, with who is under it" {
  tab = open_after("D5-E5 I8-J8")
  expect text(tab, "#warning") == "" and row_three(tab) == [:plain, :plain, :plain]
  click(tab, "F5")
  expect text(tab, "#warning")
    == "The amber roof falls once both herds have moved. Asha is in danger."
  expect row_three(tab) == [:plain, :amber, :plain]
  click(tab, "L6")
  expect text(tab, "#warning") == "The red roof falls after this move. Asha is in danger."
  expect row_three(tab) == [:plain, :red, :plain]
  click(tab, "E7")
  expect text(tab, "#warning") == "" and row_three(tab) == [:plain, :plain, :plain]
}

test "two cracks a turn apart each get their own time" {
  tab = open_after("D5-E5 I5xI4 E5xF5")
  expect text(tab, "#warning")
    == "The red roof falls after this move, and the amber after the next. Asha is in danger."
  expect text(tab, "#prompt") == "Slate's turn. Walk to a dot, or dig a marked block."
}

test "the Roof button draws an arrow from a tile to the rock that it rests on" {
  tab = open_after("")
  wait(1s)
  expect color(tab, "G2", dx: 25.0).g < 100
  tab.click("Roof")
  wait(1s)
  expect color(tab, "G2", dx: 25.0).g > 150 and color(tab, "G2", dx: -25.0).g < 100
}

test "a late crack is said to fall only if it has time to" {
  tab = open_after("{idle_rounds(22)} D8-C8 I5xI4")
  expect text(tab, "#warning")
    == "The amber roof falls once both herds have moved. No fall can cost Ochre anything now."
  tab.click("Undo")
  for tile in ["L6", "D4"] { click(tab, tile) }
  expect text(tab, "[role=log] li").starts_with("Asha eats 1 salt at D4. C4 cracks!")
  expect text(tab, "#warning") == "No fall can cost Slate anything now."
}
