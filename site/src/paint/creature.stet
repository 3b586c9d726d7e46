// The brass animal that lives in the shell. Lengths are in radii of the shell.
import browser
import math { tau }
import ../rules/vector { Vector }
import ./strokes { Pen, disc, fill, shade_down, stroke, trace_circle, trace_line, trace_shape }

pub const brass = "#e2b25a"
pub const bright_brass = "#ffe6a6"
pub const dark_brass = "#4a2a12"

// Where the jet leaves the funnel.
pub const nozzle = Vector { x: -1.2, y: 0.86 }

const eye = Vector { x: -0.8, y: 0.47 }

// `squeeze` runs from 0 between pulses to 1 in the middle of one, and draws the tentacles together.
pub fn paint_creature(pen: Pen, time: F64, squeeze: F64) {
  for i in 0..7 { paint_tentacle(pen, F64(i), time, squeeze) }
  paint_funnel(pen, squeeze)

  pen.begin_path()
  pen.ellipse(-0.7, 0.5, 0.36, 0.34, 0, 0, tau)
  shade_down(pen, 0.15, 0.85, ["#f6d58c", "#b97a34"])
  pen.fill()
  stroke(pen, dark_brass, 0.025)

  paint_hood(pen)
  paint_eye(pen, time)
}

fn paint_tentacle(pen: Pen, index: F64, time: F64, squeeze: F64) {
  fan = (index - 3.0) * (0.075 - 0.055 * squeeze)
  length = 0.72 + 0.14 * (index * 2.4).sin() + 0.12 * squeeze
  joints = List.filled_by(9, joint => {
    along = F64(joint) / 8.0
    wave = (time * 3.0 - along * 5.0 + index * 1.7).sin() * 0.075 * along
    Vector { x: -0.92 - length * along, y: 0.36 + index * 0.052 + fan * along + wave }
  })

  for i in reverse 1..joints.size {
    width = 0.095 - 0.0085 * F64(i)
    trace_line(pen, joints[i - 1..=i])
    stroke(pen, dark_brass, width + 0.025)
    stroke(pen, if i % 2 == 0 { brass } else { "#f7d993" }, width)
  }
}

fn paint_funnel(pen: Pen, squeeze: F64) {
  flare = 0.075 + 0.03 * squeeze
  trace_shape(pen, [
    Vector { x: -0.6, y: 0.7 },
    nozzle + Vector { x: 0.14, y: -0.05 },
    nozzle - Vector { y: flare },
    nozzle + Vector { y: flare },
    nozzle + Vector { x: 0.14, y: 0.05 },
    Vector { x: -0.6, y: 0.92 },
  ])
  fill(pen, "#4fb3a0")
  stroke(pen, dark_brass, 0.025)
}

fn paint_hood(pen: Pen) {
  pen.begin_path()
  pen.move_to(-0.4, 0.2)
  pen.line_to(-0.66, -0.12)
  pen.quadratic_curve_to(-1.08, -0.04, -1.24, 0.36)
  pen.quadratic_curve_to(-0.85, 0.2, -0.45, 0.36)
  pen.close_path()
  shade_down(pen, -0.1, 0.36, ["#e08a4e", "#96431f"])
  pen.fill()
  stroke(pen, dark_brass, 0.025)
  for i in 0..3 {
    disc(pen, Vector { x: -1.05 + 0.12 * F64(i), y: 0.2 - 0.045 * F64(i) }, 0.02, bright_brass)
  }
}

fn paint_eye(pen: Pen, time: F64) {
  disc(pen, eye, 0.155, dark_brass)
  disc(pen, eye, 0.13, bright_brass)
  is_blinking = time.floor_mod(4.7) > 4.56
  if is_blinking { return }
  disc(pen, eye, 0.1, "#0c2b3a")
  trace_circle(pen, eye, 0.062)
  stroke(pen, "#5fe3d8", 0.028)
  disc(pen, eye + Vector { x: 0.035, y: -0.04 }, 0.028, "#ffffff")
}

pub fn paint_gear(pen: Pen, center: Vector, radius: F64, teeth: Int, angle: F64, color: Str) {
  corners = List.filled_by(teeth * 4, i => {
    reach = if i % 4 < 2 { radius } else { radius * 0.78 }
    center + Vector.at_angle(angle + tau * F64(i) / F64(teeth * 4)) * reach
  })

  trace_shape(pen, corners)
  fill(pen, color)
  for i in 0..4 {
    hole = center + Vector.at_angle(angle + tau * F64(i) / 4.0) * (radius * 0.45)
    disc(pen, hole, radius * 0.17, dark_brass)
  }

  disc(pen, center, radius * 0.14, "#d8453e")
}
