// Shows the roof, which is otherwise out of sight: what rests where, and what is about to fall.
import browser
import ../rules/cave { Cave }
import ../rules/grid { Spot, all_spots, neighbors }
import ./shapes { Pen, disc, line, outline, slab }
import ./space { Point, center, jitter, noise, tile }

pub const amber = "255 194 71"
pub const red = "255 84 64"

// A row of lamps on a pillar's front, one for each tile that it can carry. `load` of them are lit,
// and any beyond its strength are added in red.
pub fn paint_gauge(pen: Pen, pillar: Spot, load: Int, strength: Int) {
  count = max(load, strength)
  gap = min(14.0, 84.0 / F64(count))
  middle = center(pillar).plus(0.0, 35.0)
  slab(pen, middle, gap * F64(count) + 5.0, 16.0, 8.0, "#17111a")
  lit = if load >= strength { "rgb({amber})" } else { "#bff0d4" }
  for lamp in 0..count {
    color = if lamp >= strength { "rgb({red})" } else if lamp < load { lit } else { "#4a4152" }
    disc(pen, middle.plus((F64(lamp) - F64(count - 1) / 2.0) * gap, 0.0), gap * 0.36, color)
  }
}

// Tints some tiles, and draws a border round them all.
pub fn paint_region(pen: Pen, tiles: [Spot], rgb: Str, strength: F64) {
  for spot in tiles {
    slab(pen, center(spot), tile, tile, 0.0, "rgb({rgb} / {strength})")
  }

  for spot in tiles {
    for other in neighbors[spot] {
      if tiles.has(other) { continue }
      edge = center(spot).toward(center(other), 0.5)
      (dx, dy) = (edge.y - center(spot).y, edge.x - center(spot).x)
      line(pen, [edge.plus(dx, dy), edge.plus(-dx, -dy)], "rgb({rgb} / 0.9)", 3.5)
    }
  }
}

// A line from a roof tile to the edge of the rock that it rests on.
pub fn paint_thread(pen: Pen, spot: Spot, rock: Spot, color: Str, width: F64) {
  from = center(spot)
  to = center(rock).along(center(rock).angle_to(from), 44.0)
  line(pen, [from, to], color, width)
  slab(pen, from, width * 3.5, width * 3.5, 2.0, color)
  for barb in [-0.5, 0.5] {
    line(pen, [to, to.along(to.angle_to(from) + barb, width * 4.0)], color, width)
  }
}

pub fn paint_all_threads(pen: Pen, cave: Cave) {
  for spot in all_spots {
    if cave.terrain[spot] != :floor { continue }
    rock = cave.supports[spot]
    strength = if cave.terrain[rock] == :bedrock { 0.25 } else { 0.75 }
    paint_thread(pen, spot, rock, "rgb(191 240 212 / {strength})", 3.0)
  }
}

// Amber roof has two turns left, and red roof has one.
pub fn paint_warnings(pen: Pen, cave: Cave, seconds: F64) {
  if cave.is_calm() { return }
  pulse = 0.27 + 0.05 * (seconds * 4.0).sin()
  paint_region(pen, all_spots.filter(spot => cave.warnings[spot] == :cracked), amber, pulse)
  paint_region(pen, all_spots.filter(spot => cave.warnings[spot] == :sagging), red, pulse + 0.06)
  for spot in all_spots {
    if not cave.is_warned(spot) { continue }
    paint_crack(pen, spot, -20.0)
    if cave.warnings[spot] == :sagging { paint_crack(pen, spot, 24.0) }
    paint_trickle(pen, spot, seconds)
  }
}

fn paint_crack(pen: Pen, spot: Spot, offset: F64) {
  joints = List.filled_by(6, i => {
    zigzag = (if i % 2 == 0 { 7.0 } else { -7.0 }) + jitter(spot, 100 + i, 5.0)
    center(spot).plus(offset + zigzag, F64(i) * 15.0 - 46.0)
  })

  line(pen, joints, "#1a0c0c", 3.5)
  line(pen, [joints[2], joints[2].plus(offset * 0.8, 12.0)], "#1a0c0c", 2.5)
}

fn paint_trickle(pen: Pen, spot: Spot, seconds: F64) {
  for grain in 0..5 {
    age = seconds * 0.9 + noise(spot, 110 + grain)
    fall = age - age.floor()
    at = center(spot).plus(jitter(spot, 120 + grain, 42.0), fall * fall * 80.0 - 45.0)
    disc(pen, at, 2.5, "rgb(255 236 205 / {1.0 - fall})")
  }
}

// The sign over an elephant that has to get clear.
pub fn paint_alarm(pen: Pen, at: Point) {
  disc(pen, at, 15.0, "#d92d1a")
  outline(pen, "#ffffff", 3.0)
  shapes.label(pen, "!", at.plus(0.0, 1.0), 22.0, "#ffffff")
}
