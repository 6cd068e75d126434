// What the page says and paints about danger as the night runs out.
import test_tabs { BrowserTab, css, wait }
import ./player { alarms, click, color, open_after, point, red_dots, score, text, tint, tone }
import ./rules/night { Setup }

with test_tabs

const ngwarisha_game = """
  D5xE5 I5xH5 D5-E5 K7xK6 E5xF5 I5-H5 E5-F5 H5xG5 F5xF4 H5-G5 F5xF6 K7-K3 B7xB6 K3xL3 B7-B3 K3-J2
  F5-F4 G5xG4 F4xF3 J2xJ1 B3xA3 J2-H2 B3-C2 H2xG2 C2xC1 H2xH3 C2-E1 H2-G2 E1xD1 G2xG3 E1-B2 G2xF2
  B2xB1 J8-J5 B2xA2 J5-K2 C8xD8 K2xK1 B2-B4 K2xL2 B4xA4 K2-K4 D10-E8 K4xL4 B4xC4 K4xJ4 E8xF8
  """

const kitum_game = """
  B6xC6 I5-G6 D8xD7 K6xJ6 D5xD4 G6xG5 D5xD6 K6-K2 B6xA6 K2xL2 D8-E8 K2xK1 E8xF8 I8xI7 B6-C8 K2-L2
  D10-B9 L2xL3 B9-D9 L2-J2 C8-C9 J2xJ1 E8-B7 G6-F6 B7xA7 F6xF5 C9-C8 I8-G6 B7-B6 J2-I2 C8-A7 I2xI1
  D9-E8 I2-K4 A7-B9 K4xJ4 E8-D9 K4xL4 B9-E8 K4-L2 D9-B8 L2-I1 E8-E7 I1xH1 E7xF7 I1-F1 B6xC6
  """

fn first(count: Int, moves: Str) -> Text { moves.words().list()[..count].join(" ") }

fn open_ngwarisha(moves: Int) -> BrowserTab {
  open_after(first(moves, ngwarisha_game), setup: Setup { site: :ngwarisha, computer: none })
}

fn open_kitum(moves: Int) -> BrowserTab { open_after(first(moves, kitum_game)) }

test "in round 22 a fall still comes in time to cost a move" {
  tab = open_ngwarisha(42)
  point(tab, "C4")
  expect text(tab, ".costs li").ends_with("Bibi would have to get clear.")
  for tile in ["C4", "L4"] { click(tab, tile) }
  expect text(tab, "#warning") == "The red roof falls after this move. Bibi is in danger."
  expect tone(tab) == "urgent"
  expect alarms(tab, "B4 K4") == "B4"
}

test "there's no alarm on a herd's last move, which is better spent on eating" {
  tab = open_ngwarisha(46)
  expect score(tab) == "57 | Round 24 of 24 | 57"
  expect text(tab, "#warning")
    == "The red roof falls after this move, and the amber after the next. "
      + "No fall can cost Ochre anything now."
  expect alarms(tab, "B4 K4 E8") == ""
  click(tab, "B4")
  expect red_dots(tab, "A4 C4 B3 B5") == ""
  point(tab, "C4")
  expect text(tab, "#offer") == "Bibi can walk here."

  click(tab, "F8")
  expect score(tab) == "58 | Round 24 of 24 | 57"
  expect text(tab, "#warning")
    == "The red roof falls after this move. No fall can cost Slate anything now."
  point(tab, "C10")
  expect text(tab, "#tile, #detail") == "Bibi | Backed out, and is resting."
}

test "the scales don't name an elephant for a fall that comes after its herd's last move" {
  tab = open_ngwarisha(44)
  point(tab, "C4")
  expect text(tab, "#gain, #loss") == "+3 salt | 4 tiles closed"
  expect tab.texts(css(".costs li")) == [
    "Rubble would bury 4 tiles of passage.",
    "1 salt would be crushed or shut away.",
    "It would fall too late to cost Ochre anything.",
  ]
}

test "a fall that comes with a herd's own last move doesn't endanger it" {
  tab = open_ngwarisha(45)
  expect text(tab, "#warning") == "The amber roof falls once both herds have moved."
  expect alarms(tab, "B4 K4 E8") == ""
  point(tab, "J4")
  expect text(tab, "#gain, #loss") == "+3 salt | 26 tiles closed"
  expect not text(tab, ".costs li").contains("Zuri")
  expect tab.texts(css(".costs li")).last() == "It would fall too late to cost Slate anything."
}

test "a fall that comes with Ochre's last move does endanger Slate" {
  tab = open_kitum(44)
  point(tab, "F7")
  expect tab.texts(css(".costs li"))[2..]
    == ["Tembo and Zuri would have to get clear.", "It would fall too late to cost Ochre anything."]

  click(tab, "F7")
  expect text(tab, "#warning")
    == "The amber roof falls once both herds have moved. Tembo and Zuri are in danger."
  expect alarms(tab, "E7 F6 G6") == "F6 G6"
  click(tab, "F6")
  expect red_dots(tab, "F7") == "F7"
  point(tab, "F7")
  expect text(tab, "#offer") == "Tembo can walk here, but would be in danger."
}

test "on Ochre's last move, the notice names Slate's elephants and then reassures Ochre" {
  tab = open_kitum(46)
  expect text(tab, "#warning")
    == "The red roof falls after this move. Tembo and Zuri are in danger. "
      + "No fall can cost Ochre anything now."
  expect alarms(tab, "E7 F6 G6") == "F6 G6"
}

test "roof that will never fall is painted, and the notice says only that it costs nothing" {
  tab = open_kitum(47)
  wait(1s)
  expect tint(tab, "C6") == :amber
  expect text(tab, "#warning") == "No fall can cost Slate anything now."
}

test "the notice is in alarm colors until it says that no fall can cost anything" {
  (moves, expected) = each((45, "wary"), (46, "calm"), (47, "calm"))
  expect tone(open_ngwarisha(moves)) == expected
}

test "it's calm when it names the other herd's elephants, and under amber roof" {
  expect tone(open_kitum(each(46, 47))) == "calm"
}
