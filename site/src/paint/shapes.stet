// The few strokes that everything else is painted with.
import browser
import math { tau }
import ./space { Point, jitter }

pub type Pen = CanvasRenderingContext2D

pub fn trace_path(pen: Pen, points: [Point]) {
  pen.begin_path()
  for point in points { pen.line_to(point.x, point.y) }
}

pub fn polygon(pen: Pen, points: [Point], color: Str) {
  trace_path(pen, points)
  pen.fill_style = color
  pen.fill()
}

pub fn line(pen: Pen, points: [Point], color: Str, width: F64) {
  trace_path(pen, points)
  outline(pen, color, width)
}

// Strokes whatever shape was made last.
pub fn outline(pen: Pen, color: Str, width: F64) {
  pen.stroke_style = color
  pen.line_width = width
  pen.stroke()
}

pub fn oval(pen: Pen, at: Point, across: F64, down: F64, color: Str, turn: F64 = 0.0) {
  pen.begin_path()
  pen.ellipse(at.x, at.y, across, down, turn, 0, tau)
  pen.fill_style = color
  pen.fill()
}

pub fn disc(pen: Pen, at: Point, radius: F64, color: Str) { oval(pen, at, radius, radius, color) }

// A rectangle with round corners, centered on `at`.
pub fn slab(pen: Pen, at: Point, across: F64, down: F64, radius: F64, color: Str) {
  pen.begin_path()
  pen.round_rect(at.x - across / 2.0, at.y - down / 2.0, across, down, radius)
  pen.fill_style = color
  pen.fill()
}

// A pool of light or shade. `rgb` is three numbers, such as "255 200 0".
pub fn glow(pen: Pen, at: Point, radius: F64, rgb: Str, strength: F64) {
  light = pen.create_radial_gradient(at.x, at.y, 0, at.x, at.y, radius)
  light.add_color_stop(0, "rgb({rgb} / {strength})")
  light.add_color_stop(1, "rgb({rgb} / 0)")
  pen.fill_style = light
  pen.fill_rect(at.x - radius, at.y - radius, 2.0 * radius, 2.0 * radius)
}

pub fn label(pen: Pen, text: Str, at: Point, size: F64, color: Str) {
  pen.font = "700 {size}px system-ui, sans-serif"
  pen.text_align = :center
  pen.text_baseline = :middle
  pen.fill_style = color
  pen.fill_text(text, at.x, at.y)
}

// The corners of a box with chipped corners, clockwise from the top left. `seed` picks the chips.
pub fn chipped_box(at: Point, across: F64, down: F64, chip: F64, seed: Int) -> List<Point> {
  (x, y) = (across / 2.0, down / 2.0)
  corners = [
    (chip - x, -y), (x - chip, -y), (x, chip - y), (x, y - chip),
    (x - chip, y), (chip - x, y), (-x, y - chip), (-x, chip - y),
  ]
  List.filled_by(corners.size, i => {
    (dx, dy) = corners[i]
    at.plus(dx + jitter(seed, i, chip * 0.3), dy + jitter(seed, i + 8, chip * 0.3))
  })
}
