// Blocks of salt, and heaps of rubble.
import math { tau }
import ../rules/grid { Spot }
import ../rules/ground { Ground }
import ./shapes { Pen, chipped_box, label, line, oval, polygon }
import ./space { Point, center, jitter, noise }

pub data Tint { top: Str, light: Str, shade: Str, front: Str, ink: Str }

pub fn tint(ground: Ground) -> Tint {
  match ground {
    :rose_salt => Tint {
      top: "#f59db1",
      light: "#ffd0da",
      shade: "#dd7593",
      front: "#8f3d5c",
      ink: "#611531",
    }
    :white_salt => Tint {
      top: "#e4e9ee",
      light: "#ffffff",
      shade: "#b9c4d2",
      front: "#69758a",
      ink: "#333d4f",
    }
    else => Tint {
      top: "#8e8c8c",
      light: "#aaa8a5",
      shade: "#747276",
      front: "#48454d",
      ink: "#26242a",
    }
  }
}

const block_height = 21.0

// A block stands inside its own tile, so that a click on any part of it means that tile.
pub fn paint_block(pen: Pen, spot: Spot, ground: Ground) {
  colors = tint(ground)
  middle = center(spot).plus(0.0, -11.0)
  rim = chipped_box(middle, 92.0, 72.0, 16.0, spot)
  oval(pen, middle.plus(3.0, 46.0), 52.0, 18.0, "rgb(10 5 10 / 0.35)")
  foot = rim[3..7].map(corner => corner.plus(0.0, block_height))
  polygon(pen, [rim[6], rim[3]] + foot, colors.front)
  polygon(pen, rim, colors.top)

  // The facets run from the rim to a flat crown.
  crown = chipped_box(middle.plus(jitter(spot, 20, 3.0), -2.0), 58.0, 44.0, 12.0, spot + 500)
  for (side, color) in [
    (7, colors.light),
    (0, colors.light),
    (2, colors.shade),
    (3, colors.shade),
    (5, colors.shade),
  ] {
    next = (side + 1) % rim.size
    polygon(pen, [rim[side], rim[next], crown[next], crown[side]], color)
  }

  paint_tusk_marks(pen, spot, middle, colors.shade)
  if ground != :gray_salt {
    paint_crystals(pen, spot, middle, ground.salt / 3 + 1, colors)
  }

  label(pen, "{ground.salt}", middle, 36.0, colors.ink)
}

fn paint_tusk_marks(pen: Pen, spot: Spot, middle: Point, color: Str) {
  start = middle.plus(-36.0 + jitter(spot, 21, 3.0), jitter(spot, 22, 8.0))
  for offset in [0.0, 6.0] {
    line(pen, [start.plus(offset, -7.0), start.plus(offset + 4.0, 9.0)], color, 2.0)
  }
}

fn paint_crystals(pen: Pen, spot: Spot, middle: Point, count: Int, colors: Tint) {
  root = middle.plus(29.0 + jitter(spot, 23, 3.0), -8.0 + jitter(spot, 24, 5.0))
  for index in reverse 0..count {
    angle = [-1.45, -0.75, -2.1][index] + jitter(spot, 25 + index, 0.15)
    length = (if index == 0 { 30.0 } else { 21.0 }) + jitter(spot, 28 + index, 3.0)
    (tip, neck) = (root.along(angle, length), root.along(angle, length - 8.0))
    for (side, color) in [(-1.0, colors.light), (1.0, colors.shade)] {
      across = angle + side * tau / 4.0
      polygon(pen, [root, root.along(across, 4.0), neck.along(across, 6.5), tip], color)
    }
  }
}

pub const stones_in_a_heap = 7

// One stone of a heap. They go from the back to the front, with the biggest on top.
pub fn paint_stone(pen: Pen, spot: Spot, index: Int, lift: F64 = 0.0) {
  seed = spot * stones_in_a_heap + index
  is_last = index == stones_in_a_heap - 1
  ring = [4.2, 5.3, 3.2, 0.0, 2.1, 1.0, 0.0][index] + jitter(seed, 1, 0.3)
  at = center(spot).along(ring, if is_last { 3.0 } else { 31.0 }).plus(0.0, -lift)
  size = (if is_last { 25.0 } else { 16.0 }) + noise(seed, 2) * 7.0
  corners = List.filled_by(6, i => {
    at.along(F64(i) * tau / 6.0 + noise(seed, 3), size * (0.8 + 0.3 * noise(seed, 4 + i)))
  })

  lightness = 25.0 + noise(seed, 11) * 9.0
  polygon(pen, corners.map(corner => corner.plus(0.0, 7.0)), "#1b1416")
  polygon(pen, corners, "hsl(14 11% {lightness}%)")
  polygon(pen, [at, corners[2], corners[3], corners[4]], "hsl(20 12% {lightness + 9.0}%)")
}

pub fn paint_rubble(pen: Pen, spot: Spot) {
  polygon(pen, chipped_box(center(spot), 102.0, 102.0, 14.0, spot), "#261d1e")
  for index in 0..stones_in_a_heap { paint_stone(pen, spot, index) }
}
