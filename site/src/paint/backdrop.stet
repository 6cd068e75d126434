// Everything that only changes from one turn to the next: the floor, the rock and the hillside.
import browser
import ../rules/grid { Spot, all_spots, columns, rows }
import ../rules/ground { Terrain }
import ./rock
import ./shapes { Pen, chipped_box, disc, glow, label, line, oval, polygon, slab }
import ./space { Point, center, jitter, noise, tile }

// `dawn` goes from 0 at dusk to 1 at the end of the night.
pub fn paint(pen: Pen, terrain: Terrain, dawn: F64) {
  pen.fill_style = "#3d2e29"
  pen.fill_rect(0, 0, F64(columns) * tile, F64(rows + 1) * tile)
  for spot in all_spots { paint_floor(pen, spot) }
  for spot in all_spots {
    if terrain[spot] == :rose_salt { glow(pen, center(spot), 150.0, "255 120 160", 0.2) }
    if terrain[spot] == :white_salt { glow(pen, center(spot), 120.0, "200 220 255", 0.1) }
  }

  paint_hillside(pen, dawn)
  paint_bedrock(pen, all_spots.filter(spot => terrain[spot] == :bedrock))
  for spot, ground in terrain {
    if ground.is_pillar() { rock.paint_block(pen, spot, ground) }
    if ground == :rubble { rock.paint_rubble(pen, spot) }
  }

  paint_coordinates(pen)
}

fn paint_floor(pen: Pen, spot: Spot) {
  color = "hsl({20.0 + jitter(spot, 0, 3.0)} 21% {25.0 + jitter(spot, 1, 1.3)}%)"
  polygon(pen, chipped_box(center(spot), 96.0, 96.0, 9.0, spot + 900), color)
  for grain in 0..7 {
    at = center(spot).plus(jitter(spot, 30 + grain, 42.0), jitter(spot, 40 + grain, 42.0))
    size = 1.0 + noise(spot, 50 + grain) * 2.5
    oval(
      pen,
      at,
      size * 1.4,
      size,
      if grain < 3 { "rgb(255 230 210 / 0.1)" } else { "rgb(0 0 0 / 0.14)" },
    )
  }
}

fn paint_hillside(pen: Pen, dawn: F64) {
  edge = F64(rows - 1) * tile
  warmth = dawn * dawn * dawn
  grass = pen.create_linear_gradient(0, edge - 30.0, 0, edge + 130.0)
  grass.add_color_stop(0, "rgb(40 60 60 / 0)")
  grass.add_color_stop(0.25, "hsl({185.0 - 110.0 * warmth} 26% {18.0 + 10.0 * warmth}%)")
  grass.add_color_stop(1, "hsl({200.0 - 150.0 * warmth} 36% {23.0 + 17.0 * warmth}%)")
  pen.fill_style = grass
  pen.fill_rect(0, edge - 30.0, F64(columns) * tile, 200)
  for tuft in 0..110 {
    root = Point { x: noise(tuft, 1) * F64(columns) * tile, y: edge + 35.0 + noise(tuft, 2) * 90.0 }
    for lean in [-7.0, 0.0, 7.0] {
      tip = root.plus(lean + jitter(tuft, 3, 3.0), lean.abs() * 0.6 - 17.0)
      line(pen, [root.plus(lean * 0.3, 0.0), tip], "rgb(170 220 190 / 0.22)", 2.0)
    }
  }

  light = "{170.0 + 85.0 * warmth} 205 {255.0 - 130.0 * warmth}"
  for mouth in [3.5, 10.5] {
    glow(pen, Point { x: mouth * tile, y: edge }, 300.0, light, 0.26)
  }
}

// Each pass covers all the bedrock, so that its tiles run together into one mass.
fn paint_bedrock(pen: Pen, spots: [Spot]) {
  for spot in spots { glow(pen, center(spot), 105.0, "8 4 10", 0.6) }
  for (lift, size, color) in [
    (0.0, 108.0, "#0f0b12"), (15.0, 108.0, "#352b3b"), (17.0, 104.0, "#1d1722"),
  ] {
    for spot in spots {
      polygon(
        pen,
        chipped_box(center(spot).plus(0.0, 4.0 - lift), size, size - 8.0, 11.0, spot),
        color,
      )
    }
  }

  for spot in spots { paint_joins(pen, spot, spots) }
  for spot in spots { paint_crags(pen, spot) }
}

fn paint_crags(pen: Pen, spot: Spot) {
  for crag in 0..4 {
    at = center(spot).plus(jitter(spot, 60 + crag, 28.0), jitter(spot, 70 + crag, 26.0) - 13.0)
    size = 20.0 + noise(spot, 80 + crag) * 22.0
    corners = chipped_box(at, size, size * 0.7, size * 0.25, spot * 4 + crag)
    polygon(pen, corners.map(corner => corner.plus(0.0, 4.0)), "#161119")
    polygon(pen, corners, "hsl(272 17% {12.5 + noise(spot, 90 + crag) * 3.5}%)")
  }
}

// Covers the seams between a tile of bedrock and the ones to its right and below it.
fn paint_joins(pen: Pen, spot: Spot, bedrock: [Spot]) {
  middle = center(spot).plus(0.0, -13.0)
  (is_beside, is_below) =
    (bedrock.any(it => it == spot + 1), bedrock.any(it => it == spot + columns))
  if is_beside {
    slab(pen, middle.plus(50.0, 0.0), 60.0, 86.0, 0.0, "#1d1722")
  }

  if is_below {
    slab(pen, middle.plus(0.0, 50.0), 94.0, 60.0, 0.0, "#1d1722")
  }

  if is_beside and is_below and bedrock.any(it => it == spot + columns + 1) {
    slab(pen, middle.plus(50.0, 50.0), 60.0, 60.0, 0.0, "#1d1722")
  }
}

fn paint_coordinates(pen: Pen) {
  color = "#8b7f96"
  for x in 1..columns - 1 {
    label(pen, "{grid.column_letter(x)}", Point { x: (F64(x) + 0.5) * tile, y: 64.0 }, 21.0, color)
  }

  for y in 1..rows - 1 {
    label(pen, "{y}", Point { x: 72.0, y: (F64(y) + 0.5) * tile }, 21.0, color)
  }
}
