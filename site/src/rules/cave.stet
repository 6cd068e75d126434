// The cave itself: its rock, the load on that rock, and the roof that's about to come down.
import ./grid { Spot, all_spots, spot_count }
import ./ground { Ground, Terrain }
import ./roof { Loads, Supports }

// A tile's roof moves one step along this list at the end of each turn of a round, and then it
// falls. A round is two turns, so each herd gets to move between the crack and the rubble.
pub type Warning = sound | cracked | sagging

pub type Warnings = List<Warning> where it.size == spot_count

pub type Cave {
  pub readonly terrain: Terrain,
  pub readonly supports: Supports,
  pub readonly loads: Loads,
  pub readonly warnings: Warnings,
}
  claim @terrain[0] == :bedrock
  // Every roof tile rests on its nearest remaining rock.
  claim every tile in 0..spot_count { roof.is_nearest_rock(@terrain, tile, @supports[tile]) }
  // Each tile's load is assigned exactly once.
  claim every rock in 0..spot_count {
    @loads[rock] == roof.tiles_resting_on(@terrain, @supports, rock)
  }
  claim @loads.sum() == @terrain.count(ground => ground.has_roof())
  // Bedrock never falls, and neither does the sky.
  claim every tile in 0..spot_count {
    @warnings[tile] == :sound or @terrain[tile] == :floor or @terrain[tile].is_pillar()
  }

// A cave with no cracks yet. Its corner is made bedrock, whatever `terrain` has there.
pub fn Cave.new(take terrain: Terrain) -> Cave {
  terrain[0] = :bedrock
  supports: Supports = List.filled_by(spot_count, tile => roof.nearest_rock(terrain, tile))
  loads = roof.count_loads(terrain, supports)
  Cave { terrain, supports, loads, warnings: List.filled(spot_count, Warning.sound) }
}

pub fn Cave.is_overloaded(self, rock: Spot) -> Bool {
  claim result == (@terrain[rock].is_pillar() and @is_too_heavy(rock))

  proof roof.rock_is_nearest_to_itself(rock, @supports[rock])
  @terrain[rock].is_pillar() and @loads[rock] > @terrain[rock].strength
}

// Whether a tile has a roof, on a pillar that carries more than it can.
pub spec fn Cave.is_too_heavy(self, tile: Spot) -> Bool {
  rock = @supports[tile]
  @terrain[tile].has_roof()
    and @terrain[rock].is_pillar()
    and roof.tiles_resting_on(@terrain, @supports, rock) > @terrain[rock].strength
}

pub fn Cave.is_warned(self, tile: Spot) -> Bool { @warnings[tile] != :sound }

pub fn Cave.is_calm(self) -> Bool { @warnings.all(warning => warning == :sound) }

pub fn Cave.salt_left(self) -> Int { @terrain.sum(ground => ground.salt) }

// The roof tiles that rest on a rock, including the one right over it.
pub fn Cave.tiles_on(self, rock: Spot) -> List<Spot> {
  all_spots.filter(tile => @terrain[tile].has_roof() and @supports[tile] == rock)
}

// Opens a block of salt or a heap of rubble. Eating a cracked pillar doesn't call off its fall.
pub fn Cave.dig(edit self, block: Spot) {
  proved require @terrain[block].can_be_dug()
  claim every tile in 0..spot_count {
    @terrain[tile] == if tile == block { :floor } else { old @terrain[tile] }
  }

  claim @warnings == old @warnings

  @terrain[block] = :floor
  shift_roof(@terrain, edit @supports)
  @loads = roof.count_loads(@terrain, @supports)
}

// Brings down the roof whose warning has run out, and then cracks whatever is overloaded.
pub fn Cave.end_turn(edit self) {
  // Only a sagging roof falls, and nothing else about the ground changes.
  claim every tile in 0..spot_count {
    @terrain[tile] == if old @warnings[tile] == :sagging { :rubble } else { old @terrain[tile] }
  }

  // A roof sags only if it was cracked a turn ago.
  claim every tile in 0..spot_count {
    (@warnings[tile] == :sagging) == (old @warnings[tile] == :cracked)
  }

  // A sound roof cracks exactly when the pillar under it is overloaded.
  claim every tile in 0..spot_count {
    if old @warnings[tile] == :sound {
      (@warnings[tile] == :cracked)
        == (@terrain[tile].has_roof() and @is_overloaded(@supports[tile]))
    }
  }

  // If nothing falls, no load moves.
  claim if not (old @warnings).has(:sagging) { @loads == old @loads }

  if @warnings.has(:sagging) { @drop_sagging_roof() }
  prove every tile in 0..spot_count {
    if @terrain[tile].is_rock() { @supports[tile] == tile }
  } by {
    roof.rock_is_nearest_to_itself(tile, @supports[tile])
  }

  @warnings = List.filled_by(spot_count, tile => @next_warning(tile))
}

// Cracks whatever is overloaded, and brings no fall nearer.
pub fn Cave.crack(edit self) {
  claim @terrain == old @terrain and @supports == old @supports and @loads == old @loads
  claim every tile in 0..spot_count {
    was = old @warnings[tile]
    @warnings[tile] == if was == :sound and @is_too_heavy(tile) { :cracked } else { was }
  }

  prove every tile in 0..spot_count {
    if @terrain[tile].is_rock() { @supports[tile] == tile }
  }

  @warnings = List.filled_by(spot_count, tile => {
    if @is_warned(tile) { @warnings[tile] } else { @next_warning(tile) }
  })
}

fn Cave.drop_sagging_roof(edit self) {
  for tile in 0..spot_count {
    invariant every other in 0..spot_count {
      if other < tile and old @warnings[other] == :sagging {
        @terrain[other] == :rubble and @warnings[other] == :sound
      } else {
        @terrain[other] == old @terrain[other] and @warnings[other] == old @warnings[other]
      }
    }

    if @warnings[tile] == :sagging {
      @terrain[tile] = :rubble
      @warnings[tile] = :sound
    }
  }

  shift_roof(@terrain, edit @supports)
  @loads = roof.count_loads(@terrain, @supports)
}

fn Cave.next_warning(self, tile: Spot) -> Warning {
  if @warnings[tile] == :cracked { return :sagging }
  if @terrain[tile].has_roof() and @is_overloaded(@supports[tile]) { :cracked } else { :sound }
}

// Rock is never added, so only the tiles that have lost their rock need to look for another.
fn shift_roof(terrain: Terrain, edit supports: Supports) {
  proved require terrain[0] == :bedrock
  claim every tile in 0..spot_count {
    if terrain[old supports[tile]].is_rock() {
      supports[tile] == old supports[tile]
    } else {
      roof.is_nearest_rock(terrain, tile, supports[tile])
    }
  }

  for tile in 0..spot_count {
    if not terrain[supports[tile]].is_rock() { supports[tile] = roof.nearest_rock(terrain, tile) }
  }
}
