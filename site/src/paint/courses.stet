// The forecast, drawn as a feather: its spine is the present course, and each barb is a press.
import browser
import ../rules/forecast { Branch, Course, Forecast }
import ../rules/vector { Vector }
import ./strokes { Pen, disc, faded, gold, stroke, trace_circle, trace_line, valve_color }

pub const white = "#ffffff"

pub fn paint_forecast(pen: Pen, forecast: Forecast, boldness: F64) {
  for branch in forecast.later { paint_branch(pen, forecast, branch, boldness) }
  paint_spine(pen, forecast.unpressed, boldness)

  is_gold = forecast.is_gold(forecast.pressed)
  color = if is_gold { gold } else { valve_color }
  if is_gold {
    paint_course(pen, forecast.pressed, gold, 0.25, 16.0 * boldness)
  }

  paint_course(pen, forecast.pressed, color, 0.3 + 0.7 * emphasis(forecast), 4.5 * boldness)
  paint_scrape(pen, forecast.pressed, color)
}

// A shell that's on course needs no advice, so the barbs step back.
fn emphasis(forecast: Forecast) -> F64 {
  if forecast.unpressed.catches_pearl() { 0.35 } else { 1.0 }
}

pub fn branch_opacity(forecast: Forecast, beats_away: Int) -> F64 {
  emphasis(forecast) * (0.52 - 0.04 * F64(beats_away))
}

fn paint_branch(pen: Pen, forecast: Forecast, branch: Branch, boldness: F64) {
  if forecast.is_gold(branch.course) {
    paint_course(pen, branch.course, gold, 0.85, 2.6 * boldness)
  } else {
    opacity = branch_opacity(forecast, branch.beats_away)
    paint_course(pen, branch.course, white, opacity, 1.6 * boldness)
  }
}

// A line that fades out toward the edge of sight, unless it ends at a pearl.
fn paint_course(pen: Pen, course: Course, color: Str, opacity: F64, width: F64) {
  proved require color != gold or course.catches_pearl()

  points = course.shown()
  (first, last) = (points[0], points[points.size - 1])
  fading = pen.create_linear_gradient(first.x, 0, last.x + 1.0, 0)
  fading.add_color_stop(0.75, faded(color, opacity))
  fading.add_color_stop(1, faded(color, if course.catches_pearl() { opacity } else { 0.0 }))
  trace_line(pen, points)
  pen.stroke_style = fading
  pen.line_width = width
  pen.stroke()
}

// The dots are a fixed time apart, so they bunch up between the jet's pulses.
fn paint_spine(pen: Pen, course: Course, boldness: F64) {
  color = if course.catches_pearl() { gold } else { white }
  points = course.shown()
  for i in 1..points.size {
    to_go = if course.catches_pearl() { 12 } else { points.size - i }
    disc(pen, points[i], 2.4 * boldness, faded(color, F64(to_go) / 12.0))
  }

  paint_scrape(pen, course, white)
}

fn paint_scrape(pen: Pen, course: Course, color: Str) {
  center = course.scrape() else return
  for slant in [Vector { x: 9.0, y: 9.0 }, Vector { x: 9.0, y: -9.0 }] {
    trace_line(pen, [center - slant, center + slant])
    stroke(pen, color, 4.5)
  }
}

// Rings the pearl that the present course will catch.
pub fn paint_lock(pen: Pen, pearl: Vector, time: F64) {
  pen.save()
  pen.set_line_dash([16.0, 10.7])
  pen.line_dash_offset = time * 30.0
  trace_circle(pen, pearl, 34.0)
  stroke(pen, gold, 3.5)
  pen.restore()
}
