// Holds the canvas, keeps it sharp at any size, and repaints the backdrop only when that changes.
import browser
import ../rules/ground { Terrain }
import ./backdrop
import ./shapes { Pen }
import ./space

// When the browser's graphics restart, it gives each canvas back blank. This counts the times.
var wipes = 0

pub type Easel {
  canvas: HTMLCanvasElement,
  pub readonly pen: Pen,
  spare: HTMLCanvasElement,
  spare_pen: Pen,
  // What the backdrop on the spare canvas shows, and how many wipes came before it.
  painted: (Terrain, F64, Int)? = none,
}

pub fn Easel.new(canvas: HTMLCanvasElement) -> Easel? {
  spare = document.create_element("canvas")
  spare.on_contextrestored(_ => @wipes += 1)
  Easel { canvas, pen: try canvas.get_context("2d"), spare, spare_pen: try spare.get_context("2d") }
}

// Starts a frame with the backdrop, and leaves the pen working in the picture's units.
pub fn Easel.begin(edit self, terrain: Terrain, dawn: F64, tremor: F64) {
  @fit()
  if @painted != (terrain, dawn, easel.wipes) {
    use_picture_units(@spare_pen)
    backdrop.paint(@spare_pen, terrain, dawn)
    @painted = (terrain, dawn, easel.wipes)
  }

  use_picture_units(@pen)
  @pen.translate(0, tremor)
  @pen.draw_image(@spare, space.left, space.top, space.width, space.height)
}

fn Easel.fit(edit self) {
  wanted = F64(@canvas.client_width) * min(window.device_pixel_ratio, 2.0)
  width = wanted.to_int_clamped(100, 2600)
  if width == @spare.width and width == @canvas.width { return }
  for canvas in [@canvas, @spare] {
    canvas.width = width
    canvas.height = (F64(width) * space.height / space.width).round()
  }

  @painted = none
}

fn use_picture_units(pen: Pen) {
  (across, down) = (F64(pen.canvas.width) / space.width, F64(pen.canvas.height) / space.height)
  pen.set_transform(across, 0, 0, down, -space.left * across, -space.top * down)
  pen.line_cap = :round
  pen.line_join = :round
}
