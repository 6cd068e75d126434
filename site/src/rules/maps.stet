// The caves that can be played. The drawn ones are named for the elephant caves of Mount Elgon.
import json { Json }
import ./game { Game, HeadStart }
import ./grid { Spot, mirrored }
import ./ground { Terrain }
import ./wild

pub table Site | label: Str  | blurb: Str {
  kitum        | "Kitum"     | "A wide hall on thin pillars."
  makingeny    | "Makingeny" | "A rich back chamber, behind two narrow necks."
  ngwarisha    | "Ngwarisha" | "One great column, with rose salt at its heart."
  unmapped     | "Unmapped"  | "A different cave every time."
}

pub Site is Json

// The symbols are in the table in ground.stet.
const kitum = """
  ##############
  ##6636..6366##
  #3...3..3...3#
  #6.3......3.6#
  #1.61.33.16.1#
  #3....66....3#
  #1.31....13.1#
  #1..3.11.3..1#
  ##....11....##
  ##...####...##
  ~~~~~~~~~~~~~~
  """

const makingeny = """
  ##############
  ###66666666###
  ##6........6##
  #33.3.66.3.33#
  #11.613316.11#
  #3..3....3..3#
  #1....33....1#
  #13.1.11.1.31#
  ##....11....##
  ##...####...##
  ~~~~~~~~~~~~~~
  """

const ngwarisha = """
  ##############
  ##363....363##
  #3....33....3#
  #6.1.3663.1.6#
  #3.3.1661.3.3#
  #1...3663...1#
  #13...33...31#
  #1..1....1..1#
  ##..3.11.3..##
  ##...####...##
  ~~~~~~~~~~~~~~
  """

// A new game. Only an unmapped cave depends on the seed.
pub fn start(site: Site, seed: Int, head_start: HeadStart = 0) -> Game {
  claim result.lesson_rounds is none and result.head_start_left == head_start and result.turn == 0

  (terrain, ochre_starts) = match site {
    :kitum => drawn(kitum, ["D5", "B6", "D8"])
    :makingeny => drawn(makingeny, ["C5", "E7", "B8"])
    :ngwarisha => drawn(ngwarisha, ["D5", "B7", "C8"])
    :unmapped => wild.generate(seed)
  }

  Game(terrain, ochre_starts + ochre_starts.map(mirrored), head_start: head_start)
    else panic("{site.label} can't stand")
}

fn drawn(drawing: Str, starts: [Str]) -> (Terrain, List<Spot>) {
  terrain = ground.parse(drawing) else panic("a map is drawn wrong")
  (terrain, starts.map(name => grid.named(name) else panic("no tile is called {name}")))
}
