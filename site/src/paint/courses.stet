// The forecast, drawn as a feather: its spine is the present course, and each barb is a press.
import browser
import ../rules/forecast { Branch, Course, Forecast }
import ../rules/vector { Vector }
import ./strokes { Pen, disc, faded, gold, label, stroke, trace_circle, trace_line, valve_color }

const white = "#ffffff"

// A barb's number goes this many points along it, by when it has parted from the spine.
const label_point = 24

pub fn paint_forecast(pen: Pen, forecast: Forecast, chamber: Int, boldness: F64) {
  // A player who needs a press is shown the number of each chamber that would catch the pearl.
  claim if forecast.is_time_to_press() { label(text: "{chamber}") called }
  claim forecast.unpressed.catches_pearl() or every branch in forecast.later {
    if branch.course.catches_pearl() { label(text: "{branch.chamber}") called }
  }

  // Each line that has a number has that of the chamber to press for it.
  claim never uses label except [paint_number]
  claim before paint_number(_, course, number, _, _) {
    (identical(course, forecast.pressed) and number == chamber) or any branch in forecast.later {
      identical(course, branch.course) and number == branch.chamber
    }
  }

  // A shell that's on course needs no advice, so the barbs step back.
  is_on_course = forecast.unpressed.catches_pearl()
  emphasis = if is_on_course { 0.35 } else { 1.0 }

  for branch in forecast.later { paint_branch(pen, branch, emphasis, boldness) }
  paint_spine(pen, forecast.unpressed, boldness)

  color = if forecast.is_time_to_press() { gold } else { valve_color }
  if forecast.is_time_to_press() {
    paint_course(pen, forecast.pressed, gold, 0.25, 16.0 * boldness)
  }

  paint_course(pen, forecast.pressed, color, 0.3 + 0.7 * emphasis, 4.5 * boldness)
  paint_scrape(pen, forecast.pressed, color)

  // Gold numbers go over all the lines, with the soonest on top.
  for branch in reverse forecast.later {
    if branch.course.catches_pearl() and not is_on_course {
      paint_number(pen, branch.course, branch.chamber, gold, 10.5 * boldness)
    }
  }

  paint_number(pen, forecast.pressed, chamber, color, 14.0 * boldness)
}

fn paint_branch(pen: Pen, branch: Branch, emphasis: F64, boldness: F64) {
  if branch.course.catches_pearl() and emphasis == 1.0 {
    paint_course(pen, branch.course, gold, 0.85, 2.6 * boldness)
    return
  }

  opacity = emphasis * (0.52 - 0.04 * F64(branch.beats_away))
  paint_course(pen, branch.course, white, opacity, 1.6 * boldness)
  pen.global_alpha = min(opacity * 2.0, 1.0)
  paint_number(pen, branch.course, branch.chamber, white, 10.5 * boldness)
  pen.global_alpha = 1.0
}

// The part of a course that's drawn. What follows a catch is left for the next forecast.
fn shown(course: Course) -> [Vector] {
  course.points[..min((course.catch_at else course.points.size) + 1, course.points.size)]
}

// A line that fades out toward the edge of sight, unless it ends at a pearl.
fn paint_course(pen: Pen, course: Course, color: Str, opacity: F64, width: F64) {
  proved require color != gold or course.catches_pearl()

  points = shown(course)
  (first, last) = (points[0], points[points.size - 1])
  fading = pen.create_linear_gradient(first.x, 0, last.x + 1.0, 0)
  fading.add_color_stop(0.75, faded(color, opacity))
  fading.add_color_stop(1, faded(color, if course.catches_pearl() { opacity } else { 0.0 }))
  trace_line(pen, points)
  pen.stroke_style = fading
  pen.line_width = width
  pen.stroke()
}

// The dots are a fixed time apart, so they bunch up between the jet's pulses.
fn paint_spine(pen: Pen, course: Course, boldness: F64) {
  color = if course.catches_pearl() { gold } else { white }
  points = shown(course)
  for i in 1..points.size {
    to_go = if course.catches_pearl() { 12 } else { points.size - i }
    disc(pen, points[i], 2.4 * boldness, faded(color, F64(to_go) / 12.0))
  }

  paint_scrape(pen, course, white)
}

fn paint_number(pen: Pen, course: Course, chamber: Int, color: Str, radius: F64) {
  proved require color != gold or course.catches_pearl()
  claim before label(_, text, at, _, _, _) {
    text == "{chamber}" and any point in course.points { identical(at, point) }
  }

  // Short lines all end near the pearl or the finish, so only a gold one is numbered, at its end.
  points = shown(course)
  if points.size <= label_point and color != gold { return }

  center = points[min(label_point, points.size - 1)]
  disc(pen, center, radius, color)
  label(pen, "{chamber}", center, radius * 1.25, "#10202c")
}

fn paint_scrape(pen: Pen, course: Course, color: Str) {
  center = shown(course).get(course.scrape_at else return) else return
  for slant in [Vector { x: 9.0, y: 9.0 }, Vector { x: 9.0, y: -9.0 }] {
    trace_line(pen, [center - slant, center + slant])
    stroke(pen, color, 4.5)
  }
}

// Rings the pearl that the present course will catch.
pub fn paint_lock(pen: Pen, pearl: Vector, time: F64) {
  pen.save()
  pen.set_line_dash([16.0, 10.7])
  pen.line_dash_offset = time * 30.0
  trace_circle(pen, pearl, 34.0)
  stroke(pen, gold, 3.5)
  pen.restore()
}
