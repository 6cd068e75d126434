import ./grid { spot_count }

// What fills a tile. `salt` is what a block feeds the herd that digs it, and `strength` is how many
// roof tiles it can carry. The richer a block is, the weaker.
pub table Ground | symbol: Char | label: Str   | salt: Int | strength: Int {
  outside        | '~'          | "Hillside"   | 0         | 0
  floor          | '.'          | "Open floor" | 0         | 0
  rubble         | 'x'          | "Rubble"     | 0         | 0
  gray_salt      | '1'          | "Gray salt"  | 1         | 5
  white_salt     | '3'          | "White salt" | 3         | 4
  rose_salt      | '6'          | "Rose salt"  | 6         | 3
  bedrock        | '#'          | "Bedrock"    | 0         | spot_count
}

// A block of salt, which can be eaten and can crack.
pub fn Ground.is_pillar(self) -> Bool { self is :gray_salt | :white_salt | :rose_salt }

// Rock is whatever can hold up the roof. Rubble is loose, and holds nothing.
pub fn Ground.is_rock(self) -> Bool { self == :bedrock or @is_pillar() }

// The hillside is under the sky, and the roof over rubble has already come down.
pub fn Ground.has_roof(self) -> Bool { self != :outside and self != :rubble }

pub fn Ground.can_be_dug(self) -> Bool { self == :rubble or @is_pillar() }

// The other claims lean on the definitions above, so these hold them to the rules as they're told.
claim (Ground.gray_salt.salt, Ground.gray_salt.strength) == (1, 5)
claim (Ground.white_salt.salt, Ground.white_salt.strength) == (3, 4)
claim (Ground.rose_salt.salt, Ground.rose_salt.strength) == (6, 3)
claim every ground: Ground { ground.is_pillar() == (ground.salt != 0) }

claim every ground: Ground {
  ground.is_rock() == (ground is not :outside | :floor | :rubble)
}

claim every ground: Ground { ground.has_roof() == (ground.is_rock() or ground == :floor) }

claim every ground: Ground {
  ground.can_be_dug() == (ground is not :outside | :floor | :bedrock)
}

// What fills each tile of the map.
pub type Terrain = List<Ground> where it.size == spot_count

// Reads a map that has a symbol for each tile. Spaces and line breaks are only for the eye.
pub fn parse(drawing: Str) -> Terrain? {
  var terrain = List<Ground>()
  for symbol in drawing.chars {
    if symbol.is_space() { continue }
    terrain.push(try Ground.all.first_where(ground => ground.symbol == symbol))
  }

  Terrain.of(terrain)
}
