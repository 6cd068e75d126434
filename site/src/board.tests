import test_tabs { BrowserTab, css, wait }
import ./player { click, color, drag, lamps, last_move, open_after, score, text }
import ./rules/night { Record }
import ./rules/game { Move }
import ./rules/sketch

with test_tabs

// Whose hide shows where an elephant's flank would be.
fn herd_at(tab: BrowserTab, tile: Str) -> Text {
  seen = color(tab, tile, dy: 8.0)
  if seen.r > 150 and seen.b < 120 {
    "ochre"
  } else if seen.b > 150 and seen.r < 170 {
    "slate"
  } else {
    "nobody"
  }
}

test "elephants are painted where they stand, and on the hillside once they've backed out" {
  tab = open_after("D5-E5 I5-G3 E5xF5 G3-F3")
  wait(1s)
  expect ["E5", "F3", "D10", "I10"].map(tile => herd_at(tab, tile))
    == ["ochre", "slate", "nobody", "nobody"]
  expect color(tab, "F4", dy: 8.0).r > 200
  click(tab, "A6")
  wait(5s)
  expect ["E5", "F3", "D10", "I10"].map(tile => herd_at(tab, tile))
    == ["nobody", "nobody", "ochre", "slate"]
  expect color(tab, "F4", dy: 8.0).r < 140
  player.point(tab, "I10")
  expect text(tab, "#tile, #detail, #offer") == "Tembo | Backed out, and is resting."
}

// The fall at F4 will shut off the back left corner, which begins at E3.
test "a dot is red where an elephant would be shut in" {
  tab = open_after("D5xD4 I8-J8 D8-C8 J8-I8 D5-E5 I5-G3 E5xF5")
  wait(1s)
  (shut_in, safe) = (color(tab, "E3"), color(tab, "G2"))
  expect shut_in.r > 200 and shut_in.b < 60 and safe.b > 200
}

test "the blocks that the herd can dig have brackets, and no others do" {
  tab = open_after("")
  wait(1s)
  marked = ["C4", "D4", "A6", "C6", "D6", "A7", "D7", "I4", "J6"].filter(tile => {
    seen = color(tab, tile, dx: -46.0, dy: 38.0)
    seen.r > 220 and seen.b < 130
  })

  expect marked.join(" ") == "D4 A6 C6 D6 D7"
}

// In Kitum, F4 carries F3, E4 and itself. Eating F5 hands it E5 and F5 too, which is one too many,
// and hands F6 to F7.
test "the lamps show each pillar's load, before and after a dig" {
  tab = open_after("D5-E5 I8-J8")
  wait(1s)
  expect [lamps(tab, "F4", 4), lamps(tab, "G5", 3), lamps(tab, "F7", 5)] == ["ggg-", "aaa", "gg---"]
  click(tab, "F5")
  wait(2s)
  expect [lamps(tab, "F4", 5), lamps(tab, "G5", 3), lamps(tab, "F7", 5)]
    == ["aaaar", "aaa", "ggg--"]
}

test "the Roof button draws an arrow from a tile to the rock that it rests on" {
  tab = open_after("")
  wait(1s)
  expect color(tab, "G2", dx: 25.0).g < 100
  tab.click("Roof")
  wait(1s)
  expect color(tab, "G2", dx: 25.0).g > 150 and color(tab, "G2", dx: -25.0).g < 100
}

test "with reduced motion, a move shows at once" {
  tab = open_after("")
  tab.set_reduced_motion(true)
  click(tab, "F3")
  wait(250ms)
  expect herd_at(tab, "F3") == "ochre"
}

test "an elephant can be dragged to a tile, and a drag that leaves the cave makes no move" {
  tab = open_after("")
  player.point(tab, "D8")
  tab.pointer_down()
  tab.point_at(css("canvas"), 1000.0, 300.0)
  tab.pointer_up()
  player.point(tab, "B6")
  tab.pointer_down()
  player.point(tab, "C5")
  tab.pointer_up()
  expect text(tab, "[role=log] li") == "Bibi walks to C5."
}

// F3 is too far for Chui, but not for Asha.
test "dragging an elephant too far doesn't send another in its place" {
  tab = open_after("")
  drag(tab, "D8", "F3")
  expect text(tab, "[role=log] li") == ""
  click(tab, "F3")
  expect text(tab, "[role=log] li") == "Asha walks to F3."
}

test "a drag makes the dragged elephant's own move, if it has one, and no other" {
  set_time_limit(120s)
  from = each("D5", "B6", "D8", "I5")
  game = night.replay(Record {}).game
  id = game.elephant_at(sketch.at(from)) else panic("an elephant starts at {from}")
  tab = open_after("")
  for to in ["F3", "C5", "B9", "C6", "D4", "D7", "H5"] {
    goal = sketch.at(to)
    own = [Move.walk(id, goal), Move.dig(id, goal)].first_where(move => game.allows(move))
    drag(tab, from, to)
    expect last_move(tab) == own
    tab.press("u")
  }
}

test "an elephant that's been let go leaves the others free to move" {
  tab = open_after("")
  ending = each("click", "double click", "right click", "outside")
  player.point(tab, "D8")
  match ending {
    "click" => click(tab, "D8")
    "double click" => tab.double_click(css("canvas"))
    "right click" => tab.right_click(css("canvas"))
    else => {
      tab.pointer_down()
      tab.point_at(css("canvas"), 1000.0, 300.0)
      tab.pointer_up()
    }
  }

  player.point(tab, "F3")
  expect text(tab, "#offer") == "Asha can walk here."
}

test "a finger that slides off, as for a scroll, makes no move" {
  tab = open_after("")
  player.touch(tab, "C6")
  (x, y) = player.place(tab, "C6")
  tab.finger_down(css("canvas"), x, y)
  tab.finger_move(css("canvas"), x, y - 150.0)
  tab.finger_up()
  expect score(tab) == "0 | Round 1 of 24 | 0"
}
