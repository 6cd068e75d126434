// Shows on the map what a dig would do.
import browser
import ../rules/forecast { Forecast }
import ./roof_marks { red }
import ./shapes { Pen, label, line, outline, slab }
import ./space { center }

// What would be shut off goes dark, and what would be buried is hatched.
pub fn paint_losses(pen: Pen, forecast: Forecast) {
  shut_away = forecast.blocks_lost.filter(block => not forecast.buried.has(block))
  roof_marks.paint_region(pen, forecast.cut_off + shut_away, "12 6 16", 0.6)
  pen.set_line_dash([10, 10])
  roof_marks.paint_region(pen, forecast.buried, red, 0.12)
  pen.set_line_dash(List<F64>())
  for spot in forecast.buried {
    for reach in [25.0, 50.0, 75.0, 100.0] {
      for side in [-1.0, 1.0] {
        corner = center(spot).plus(side * 50.0, side * 50.0)
        stripe = [corner.plus(-side * reach, 0.0), corner.plus(0.0, -side * reach)]
        if reach < 100.0 or side > 0.0 { line(pen, stripe, "rgb({red} / 0.45)", 3.0) }
      }
    }
  }
}

// An arrow from each roof tile that would move, and the new load on each pillar that takes one.
pub fn paint_shifts(pen: Pen, forecast: Forecast) {
  for (spot, rock) in forecast.shifts {
    roof_marks.paint_thread(pen, spot, rock, "rgb(20 10 10 / 0.55)", 6.0)
    roof_marks.paint_thread(pen, spot, rock, "#ffffff", 4.0)
  }

  for strain in forecast.strains {
    roof_marks.paint_gauge(pen, strain.pillar, strain.after, strain.strength)
    at = center(strain.pillar).plus(0.0, -50.0)
    slab(pen, at, 62.0, 30.0, 15.0, if strain.is_too_much() { "#d92d1a" } else { "#17402b" })
    outline(pen, "#ffffff", 2.0)
    label(pen, "{strain.after}/{strain.strength}", at.plus(0.0, 1.0), 21.0, "#ffffff")
  }
}
