// The seven lessons: their goals, their words and their caves.
import json { Json }
import ./game { Game, Rounds }
import ./grid { Spot, columns }
import ./herds { asha, tembo }
import ./ground

pub type Goal = eat(salt: Int) | outfeed_slate

pub table Lesson | title: Str            | rounds: Rounds | goal: Goal {
  walk           | "Worth the walk"      | 3              | :eat(12)
  roof           | "What holds the roof" | 4              | :eat(18)
  warning        | "A round's warning"   | 4              | :eat(15)
  way_out        | "The way out"         | 4              | :eat(13)
  rubble         | "Rubble"              | 4              | :eat(12)
  dawn           | "Almost dawn"         | 4              | :eat(13)
  rival          | "Bring it down"       | 4              | :outfeed_slate
}

pub Lesson is Json

pub fn Lesson.number(self) -> Int { Int(self) + 1 }

pub fn Lesson.next(self) -> Lesson? { Lesson.all.get(Int(self) + 1) }

// A goal is judged when the night ends.
pub fn Goal.is_met(self, game: Game) -> Bool {
  game.is_over() and match self {
    :eat(salt) => game.fed(:ochre) >= salt
    :outfeed_slate => game.fed(:ochre) > game.fed(:slate)
  }
}

pub fn Goal.label(self) -> Text {
  match self {
    :eat(salt) => "Eat {salt} salt"
    :outfeed_slate => "Finish better fed than Slate"
  }
}

// It names no tile, so that it doesn't give the answer away.
pub fn Lesson.idea(self) -> Text {
  match self {
    :walk => "Rose salt feeds 6, white 3 and gray only 1. "
      + "A turn spent walking to richer salt can pay for itself."
    :roof => "A block that you eat hands its roof to the nearest rock, which may crack. "
      + "The order matters, so weigh each one on the scales first."
    :warning => "Cracked roof turns amber, then red, and falls after your next move. "
      + "You can afford a crack, if you spend that move getting clear."
    :way_out => "Rubble can shut you in without touching you, and you lose two turns. "
      + "Keep a way to daylight, or dig one."
    :rubble => "Clearing rubble opens a way, but its tile then needs carrying again. "
      + "Weigh a heap before you spend a turn on it."
    :dawn => "A fall that comes with your last move, or after it, costs you nothing. "
      + "Save the dangerous mouthful until it's almost dawn."
    :rival => "Your rival loses two turns too, if he has to back out. "
      + "A poor mouthful may be the one that brings his roof down."
  }
}

// Columns A to L of rows 4 to 9. `A` is Asha and `T` is Tembo, and the other symbols are in the
// table in ground.stet.
fn Lesson.chamber(self) -> Str {
  match self {
    :walk => """
      ############
      ###36#######
      ##1..6##3###
      #1...#...1##
      #3A.....3..#
      #...####...#
      """
    :roof => """
      ############
      ###6.....###
      ##1.......##
      #..6.......#
      #.6A1......#
      #...####...#
      """
    :warning => """
      ##6..3######
      #3......####
      #.6...13..##
      ##A6.1.....#
      #....13....#
      #...####...#
      """
    :way_out => """
      ###.....####
      ##..6...3###
      ###1#.3##.##
      #..6.......#
      #..1A631...#
      #...####...#
      """
    :rubble => """
      ####....####
      ##..36....##
      ##..6xA...##
      #..x..x....#
      #.1.6##....#
      #...####...#
      """
    :dawn => """
      ####.6..####
      ##..6.....##
      ##.3A.....##
      #...1......#
      #...1##....#
      #...####...#
      """
    :rival => """
      ############
      ###.1...6###
      ##.6A1.6T6##
      #.....6....#
      #..........#
      #...####...#
      """
  }
}

pub fn Lesson.start(self) -> Game {
  claim result.lesson_rounds == @rounds and result.head_start_left == 0 and result.turn == 0

  walled = @chamber().lines().map(line => "#{line}#").join("")
  drawing = "#".repeat(4 * columns) + walled + "~".repeat(columns)
  var starts = herds.everyone.map(herds.home)
  for (id, letter) in [(asha, "A"), (tembo, "T")] {
    if drawing.bytes.find_bytes(letter) is some(spot) { starts[id] = Spot(spot) }
  }

  bare = drawing.replace("A", ".").replace("T", ".")
  terrain = ground.parse(bare) else panic("a map is drawn wrong")
  Game(terrain, starts, lesson_rounds: @rounds) else panic("lesson {@number()} can't stand")
}
