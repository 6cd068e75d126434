// Reads the warnings back from the canvas, as a player sees them.
import test_tabs { BrowserTab, css, wait }
import ./player { alarms, click, color, open_after, point, text, tint }

with test_tabs

// J4 cracked a turn before F4 did, so its roof is red while F4's is amber.
const two_cracks = "D5-E5 I5xI4 E5xF5"

// The empty floor under those two roofs and all round them.
const watched = "D3 E3 F3 G3 H3 I3 K3 E4 H4 I4 K4 D5 F5 H5 J5 K5 E6 F6"

// Which of the watched tiles are amber, and which are red.
fn marks(tab: BrowserTab) -> (Text, Text) {
  tiles = watched.words().list()
  (
    tiles.filter(tile => tint(tab, tile) == :amber).join(" "),
    tiles.filter(tile => tint(tab, tile) == :red).join(" "),
  )
}

test "amber and red roof are both shown, each on just its own tiles" {
  tab = open_after(two_cracks)
  wait(1s)
  expect marks(tab) == ("F3 E4 F5", "I4 K4 J5")
  click(tab, "L6")
  wait(4s)
  expect marks(tab) == ("", "F3 E4 F5")
}

// The number of cracks across a tile of empty floor, which tells amber from red without color.
fn cracks(tab: BrowserTab, tile: Str) -> Int {
  [-20.0, 24.0].count(middle => {
    List
      .filled_by(9, i => color(tab, tile, dx: middle + F64(i - 4) * 2.0, dy: -24.0))
      .any(seen => seen.r < 55)
  })
}

test "amber roof has one crack, and red roof has two" {
  tab = open_after(two_cracks)
  wait(1s)
  expect ["G3", "F3", "K4"].map(tile => cracks(tab, tile)) == [0, 1, 2]
}

// F4 and G4 are both white salt.
test "the cracked pillar is tinted too, and the notice turns urgent with the red" {
  tab = open_after("D5-E5 I8-J8 E5xF5")
  wait(1s)
  (amber, sound) = (color(tab, "F4", dy: 14.0), color(tab, "G4", dy: 14.0))
  expect amber.g > 210 and amber.b < 215 and sound.b > 230
  expect tab.count(css("#warning")) == 1 and tab.count(css("#warning.urgent")) == 0
  click(tab, "L6")
  wait(2s)
  expect color(tab, "F4", dy: 14.0).g < 200 and tab.count(css("#warning.urgent")) == 1
}

test "rubble is painted on just the tiles that were marked" {
  tab = open_after("D5-E5 I8-J8 E5xF5 K6xL6")
  click(tab, "E7")
  wait(5s)
  heaps = watched.words().list().filter(tile => color(tab, tile, dx: 30.0, dy: 44.0).r < 50)
  expect heaps.join(" ") == "F3 E4 F5"
}

test "the marks stay in every frame while a walk or a dig is acted out" {
  // Tembo walks to H8, or Pili digs L6. Nothing falls until that's over.
  for tile in ["H8", "L6"] {
    tab = open_after(two_cracks)
    wait(1s)
    click(tab, tile)
    for _ in 0..3 {
      wait(200ms)
      expect marks(tab) == ("F3 E4 F5", "I4 K4 J5")
    }

    tab.close()
  }
}

test "the red roof stays marked while an elephant backs out from under it" {
  tab = open_after("{two_cracks} K6xL6")
  wait(1s)
  click(tab, "A6")
  for _ in 0..7 {
    wait(200ms)
    expect ["F3", "E4", "F5"].all(tile => tint(tab, tile) == :red)
  }

  wait(4s)
  expect marks(tab) == ("", "")
}

test "the marks stay while a block is weighed, and with reduced motion" {
  tab = open_after(two_cracks)
  point(tab, "L6")
  wait(1s)
  expect marks(tab) == ("F3 E4 F5", "I4 K4 J5")
  tab.set_reduced_motion(true)
  click(tab, "L6")
  wait(250ms)
  expect marks(tab) == ("", "F3 E4 F5")
}

test "an elephant of either herd has an alarm over it, until it gets clear" {
  tab = open_after("D5-E5 I5-G3")
  expect alarms(tab, "E5 G3 B6 K6") == ""
  click(tab, "F5")
  expect alarms(tab, "E5 G3 B6 K6") == "E5"
  for tile in ["G3", "F3"] { click(tab, tile) }
  expect alarms(tab, "E5 F3 B6 K6") == "E5 F3"
  expect text(tab, "#warning")
    == "The red roof falls after this move. Asha and Tembo are in danger."
  for tile in ["E5", "E7"] { click(tab, tile) }
  expect alarms(tab, "E7 I10 B6 K6") == ""
}

// The fall at F4 will shut off the back left corner, with Bibi in it.
test "an elephant that would be shut in has an alarm too, though its own roof is sound" {
  tab = open_after("D5xD4 I8-J8 B6-B3 J8-I8 D5-E5 I8-J8 E5xF5")
  expect alarms(tab, "E5 B3 D8 I5") == "E5 B3"
  expect tint(tab, "B2") == :plain
}
