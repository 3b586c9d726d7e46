// Bubbles, spray, glitter and silt.
import browser
import ../rules/vector { Vector }
import ../scenery { Speck }
import ./colors { Colors }
import ./strokes { Pen, disc, gold, stroke, trace_line }

pub fn paint_specks(pen: Pen, specks: [Speck], colors: Colors) {
  for speck in specks {
    pen.global_alpha = min(2.0 - 2.0 * speck.age / speck.stuff.life, 1.0)
    match speck.stuff {
      :bubble => {
        disc(pen, speck.position, speck.size, "#ffffff22")
        stroke(pen, "#ffffff99", 1.2)
      }
      :spray => disc(pen, speck.position, speck.size, "#7fc4ff")
      :glitter => paint_star(pen, speck.position, speck.size * 1.8)
      :silt => disc(pen, speck.position, speck.size * (1.5 + 3.0 * speck.age), colors.crust + "38")
    }
  }

  pen.global_alpha = 1.0
}

fn paint_star(pen: Pen, center: Vector, size: F64) {
  for arm in [Vector { x: size }, Vector { y: size }] {
    trace_line(pen, [center - arm, center + arm])
    stroke(pen, gold, 1.8)
  }

  disc(pen, center, size * 0.3, "#ffffff")
}
