import test_tabs { css, wait }
import ./player { click, color, lamps, open_after, play, point, text }

with test_tabs

test "a rich block is weighed against the tiles that it would close" {
  tab = open_after("D5-E5 I8-J8")
  point(tab, "F5")
  expect text(tab, "#tile, #detail, #offer")
    == "Rose salt at F5 | It carries 3 roof tiles, and can take 3. | Asha can dig it."
  expect text(tab, "#gain, #loss") == "+6 salt | 3 tiles closed"
  expect text(tab, ".strains li") == "F4: 3 → 5 of 4, cracks | F7: 2 → 3 of 5"
  expect tab.texts(css(".costs li")) == [
    "Rubble would bury 3 tiles of passage.",
    "3 salt would be crushed or shut away.",
    "Asha would have to get clear.",
  ]
  wait(1s)
  expect lamps(tab, "F7", 5) == "ggg--"
  expect color(tab, "F3").r > 130 and color(tab, "G3", dx: 25.0).r < 110
}

test "the heavier pan hangs lower" {
  tab = open_after("")
  for (tile, is_salt_heavier) in [("F5", true), ("D4", false)] {
    point(tab, tile)
    wait(1s)
    expect (tab.attribute(css("#beam"), "style") else "").contains("-") == is_salt_heavier
  }
}

// With rubble on B4, C4, D4 and C5, the ways into the back left corner are by E4 and F3. It has six
// open tiles and 27 salt. D5 would be shut off too, and F4 crushed.
test "the scales count floor and salt that would be shut off behind the rubble" {
  tab = open_after("D5xD4 I8-J8 D8-C8 J8-I8")
  point(tab, "F5")
  expect text(tab, "#gain, #loss") == "+6 salt | 10 tiles closed"
  expect tab.texts(css(".costs li"))[..2] == [
    "Rubble would bury 3 tiles of passage, and shut off 7 more.",
    "30 salt would be crushed or shut away.",
  ]
  wait(1s)
  expect color(tab, "A2", dy: 10.0).g < 130 and color(tab, "L2", dy: 10.0).g > 170
}

// F4 is already falling on Asha, and shutting in Bibi and the salt of the back left corner.
test "the scales leave out what's already falling" {
  tab = open_after("D5xD4 K6-K4 B6-B3 I8-J8 D5-E5 J8-I8 E5xF5")
  point(tab, "I4")
  expect text(tab, "#gain, #loss") == "+1 salt | 2 tiles closed"
  expect tab.texts(css(".costs li")) == [
    "Rubble would bury 2 tiles of passage.",
    "7 salt would be crushed or shut away.",
    "Pili would have to get clear.",
  ]
}

test "a safe dig says so, and one that's out of reach is still weighed" {
  tab = open_after("")
  point(tab, "L7")
  expect text(tab, "#gain, #loss, .costs li") == "+1 salt | 0 tiles closed | The roof would hold."
  expect text(tab, "#offer") == ""
}

test "a fall that would close no passage says so" {
  tab = open_after("D5xD4")
  point(tab, "C3")
  expect text(tab, "#gain, #loss, .costs li")
    == "+3 salt | 0 tiles closed | Rubble would fall, but close no passage."
}

test "bedrock, the hillside and floor that rests on bedrock are described too" {
  tab = open_after("D5xD4")
  for (tile, described) in [
    ("F9", "Bedrock | It carries any load, and can't be dug."),
    ("F10", "Hillside | There's no roof out here."),
    ("B9", "Open floor at B9 | Its roof rests on bedrock."),
  ] {
    point(tab, tile)
    expect text(tab, "#tile, #detail") == described
  }
}

test "an elephant that has rested isn't offered a walk until the one in front of it has moved" {
  tab = open_after("D5-E5 I8-J8 E5xF5 J8-I8 D8-D9 I8-J8 B6-B7 J8-I8 B7-B6 I8-J8")
  click(tab, "D10")
  point(tab, "C9")
  expect text(tab, "#offer") == "Chui can walk here."
  play(tab, "D9-C9 J8-I8")
  click(tab, "D10")
  point(tab, "D9")
  expect text(tab, "#offer") == "Asha can walk here."
}

test "a walk under a cracked roof is offered with a warning" {
  tab = open_after("D5-E5 I5-G3 E5xF5")
  point(tab, "F3")
  expect text(tab, "#detail, #offer")
    == "Its roof rests on F4. | Tembo can walk here, but would be in danger."
  point(tab, "G2")
  expect text(tab, "#offer") == "Tembo can walk here."
}

// The fall at F4 will shut off the back left corner, which begins at E3.
test "so is a walk to a tile that will be shut in, though its own roof is sound" {
  tab = open_after("D5xD4 I8-J8 D8-C8 J8-I8 D5-E5 I5-G3 E5xF5")
  point(tab, "E3")
  expect text(tab, "#offer") == "Tembo can walk here, but would be in danger."
}

test "the scales don't say that the roof would hold while some of it is falling" {
  tab = open_after("D5-E5 I8-J8 E5xF5")
  point(tab, "L6")
  expect text(tab, ".costs li") == "It would bring nothing more down tonight."
}

// F6 would move to F7, and E6 stays on D6.
test "the map has a white arrow from each tile whose roof would move" {
  tab = open_after("D5-E5 I8-J8")
  point(tab, "F5")
  wait(1s)
  expect color(tab, "F6").b > 240 and color(tab, "E6").b < 150
}

test "the scales are emptied by a move, and when the pointer leaves" {
  tab = open_after("")
  click(tab, "C6")
  expect tab.is_visible("Weigh a mouthful")
  point(tab, "J6")
  expect not tab.is_visible("Weigh a mouthful")
  tab.hover(css("h1"))
  expect tab.is_visible("Weigh a mouthful")
}
