// Where things are in the picture. A tile is 100 units across, whatever the size of the screen.
import ../rules/grid { Spot, column, row }

pub const tile = 100.0

// The picture leaves out the outer half of the bedrock round the cave.
pub const left = 50.0
pub const top = 40.0
pub const width = 1300.0
pub const height = 1080.0

pub data Point { x: F64, y: F64 }

pub fn Point.plus(self, dx: F64, dy: F64) -> Point { Point { x: @x + dx, y: @y + dy } }

pub fn Point.toward(self, other: Point, share: F64) -> Point {
  @plus((other.x - @x) * share, (other.y - @y) * share)
}

// The point at some distance in a direction, where 0 is to the right.
pub fn Point.along(self, angle: F64, distance: F64) -> Point {
  @plus(angle.cos() * distance, angle.sin() * distance)
}

pub fn Point.angle_to(self, other: Point) -> F64 { (other.y - @y).atan2(other.x - @x) }

pub fn center(spot: Spot) -> Point {
  Point { x: (F64(column(spot)) + 0.5) * tile, y: (F64(row(spot)) + 0.5) * tile }
}

// The tile at a point that's given as shares of the picture's width and height.
pub fn spot_under(across: F64, down: F64) -> Spot? {
  x = try ((left + across * width) / tile).floor().to_int()
  y = try ((top + down * height) / tile).floor().to_int()
  grid.spot_at(x, y)
}

// A number from 0 to 1 that looks random, but is the same in every frame.
pub fn noise(subject: Int, detail: Int) -> F64 {
  wave = (F64(subject) * 12.9898 + F64(detail) * 78.233).sin() * 43758.5453
  wave - wave.floor()
}

// The same, from `-size` to `size`.
pub fn jitter(subject: Int, detail: Int, size: F64) -> F64 {
  (noise(subject, detail) * 2.0 - 1.0) * size
}
