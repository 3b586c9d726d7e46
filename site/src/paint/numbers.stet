// The numbers on the forecast's lines. Each is on its own line, and clear of the others.
import browser
import ../rules/forecast { Branch, Course, Forecast }
import ../rules/vector { Vector }
import ./courses { branch_opacity, white }
import ./strokes { Pen, disc, faded, gold, label, valve_color }

// A number goes this many points along its line if it can, by when that has parted from the spine.
const label_point = 24

// Only a gold number comes nearer than this to the start of its line.
const earliest_point = 12

// The number for a press right now is larger than those for later ones.
const now_radius = 14.0
const later_radius = 10.5

const cross_radius = 13.0

pub data Disc { center: Vector, radius: F64 }

fn Disc.is_clear_of(self, other: Disc) -> Bool {
  (@center - other.center).length() >= @radius + other.radius + 1.0
}

// `beats_away` is 0 for a press right now.
pub data Number { chamber: Int, beats_away: Int, is_gold: Bool, place: Disc }

// `chamber` is the one that a press would change now, and `water` is the color behind the numbers.
pub fn paint_line_numbers(pen: Pen, forecast: Forecast, chamber: Int, boldness: F64, water: Str) {
  // A player who needs a press is shown the number of each chamber that would catch the pearl.
  claim if forecast.pressed.catches_pearl() and not forecast.unpressed.catches_pearl() {
    label(text: "{chamber}") called
  }

  claim forecast.unpressed.catches_pearl() or every branch in forecast.later {
    if branch.course.catches_pearl() { label(text: "{branch.chamber}") called }
  }

  // Each number is on a line, and is that of the chamber to press for it.
  claim never uses label except [paint_number]
  claim before paint_number(_, number, color) {
    is_on_its_line(number, forecast, chamber) and (number.is_gold or color != gold)
  }

  numbers = place_numbers(forecast, chamber, boldness)
  for i, number in numbers {
    invariant every done in 0..i { label(text: "{numbers[done].chamber}") called }

    if number.is_gold {
      paint_number(pen, number, gold)
    } else if number.beats_away == 0 {
      paint_number(pen, number, valve_color)
    } else {
      // A faint number is backed, so that no line shows through it.
      disc(pen, number.place.center, number.place.radius, water)
      paint_number(pen, number, faded(white, branch_opacity(forecast, number.beats_away) * 2.0))
    }
  }
}

fn paint_number(pen: Pen, number: Number, color: Str) {
  claim before label(_, text, at, _, _, _) {
    text == "{number.chamber}" and identical(at, number.place.center)
  }

  disc(pen, number.place.center, number.place.radius, color)
  label(pen, "{number.chamber}", number.place.center, number.place.radius * 1.25, "#10202c")
}

// No number is astray, and each press that's needed for the pearl has one.
spec fn is_numbering(numbers: [Number], forecast: Forecast, chamber: Int) -> Bool {
  (every number in numbers { is_on_its_line(number, forecast, chamber) })
    and (forecast.unpressed.catches_pearl()
      or if forecast.pressed.catches_pearl() { has_chamber(numbers, chamber) })
    and (forecast.unpressed.catches_pearl() or every branch in forecast.later {
      if branch.course.catches_pearl() { has_chamber(numbers, branch.chamber) }
    })
}

spec fn has_chamber(numbers: [Number], chamber: Int) -> Bool {
  any number in numbers { number.chamber == chamber }
}

// Two numbers can only overlap if both are gold.
spec fn only_gold_can_crowd(numbers: [Number]) -> Bool {
  every i, number in numbers {
    every j in 0..i {
      number.place.is_clear_of(numbers[j].place) or (number.is_gold and numbers[j].is_gold)
    }
  }
}

// It's on the line for a press of its chamber, and is gold only if that line catches the pearl.
spec fn is_on_its_line(number: Number, forecast: Forecast, chamber: Int) -> Bool {
  (number.chamber == chamber and is_on(number, forecast.pressed)) or any branch in forecast.later {
    number.chamber == branch.chamber and is_on(number, branch.course)
  }
}

spec fn is_on(number: Number, course: Course) -> Bool {
  (course.catches_pearl() or not number.is_gold)
    and any point in course.points { identical(number.place.center, point) }
}

// Gold numbers are never left out, so where their lines are too short for them they all shrink.
pub fn place_numbers(forecast: Forecast, chamber: Int, boldness: F64) -> List<Number> {
  claim is_numbering(result, forecast, chamber) and only_gold_can_crowd(result)

  for share in [1.0, 0.8, 0.65] {
    numbers = place_at_size(forecast, chamber, boldness * share)
    if are_apart(numbers) { return numbers }
  }

  place_at_size(forecast, chamber, boldness * 0.5)
}

fn are_apart(numbers: [Number]) -> Bool {
  for i, number in numbers {
    if not numbers[..i].all(other => number.place.is_clear_of(other.place)) { return false }
  }

  true
}

// The numbers that matter most choose first.
fn place_at_size(forecast: Forecast, chamber: Int, boldness: F64) -> List<Number> {
  claim is_numbering(result, forecast, chamber) and only_gold_can_crowd(result)

  var numbers = List<Number>()

  // A later line is a shorter one, and has fewer places to choose from.
  for at, branch in reverse forecast.later {
    invariant every number in numbers {
      number.is_gold and is_on_its_line(number, forecast, chamber)
    }

    invariant forecast.unpressed.catches_pearl() or every done in at + 1..forecast.later.size {
      if forecast.later[done].course.catches_pearl() {
        has_chamber(numbers, forecast.later[done].chamber)
      }
    }

    if forecast.is_gold(branch.course) {
      add_number(edit numbers, forecast, line_of(branch), boldness)
    }
  }

  add_number(
    edit numbers,
    forecast,
    Line { chamber, beats_away: 0, course: forecast.pressed },
    boldness,
  )

  crosses = [forecast.unpressed.scrape(), forecast.pressed.scrape()].filter_map(
    it => it.map(center => Disc { center, radius: cross_radius })
  )
  for branch in forecast.later {
    if forecast.is_gold(branch.course) { continue }
    add_number(edit numbers, forecast, line_of(branch), boldness, crosses: crosses)
  }

  numbers
}

// The line for a press, now or later.
data Line { chamber: Int, beats_away: Int, course: read Course }

fn line_of(branch: Branch) -> Line {
  Line { chamber: branch.chamber, beats_away: branch.beats_away, course: branch.course }
}

// A line that isn't gold goes without its number if there's no room for it.
fn add_number(
  edit numbers: List<Number>,
  forecast: Forecast,
  line: Line,
  boldness: F64,
  crosses: [Disc] = [],
) {
  is_gold = forecast.is_gold(line.course)
  radius = boldness * if line.beats_away == 0 { now_radius } else { later_radius }
  place = if is_gold {
    room_for_gold(line.course, radius, numbers)
  } else {
    room_for_plain(line.course, radius, numbers, crosses) else return
  }

  numbers.push(Number { chamber: line.chamber, beats_away: line.beats_away, is_gold, place })
}

fn room_for_gold(course: Course, radius: F64, numbers: [Number]) -> Disc {
  claim any point in course.points { identical(result.center, point) }

  points = course.shown()
  nearest_room(points, 0, radius, numbers, [])
    else Disc { center: points[min(label_point, points.size - 1)], radius }
}

// Short lines all end near the pearl or the finish, so only a gold one is numbered.
fn room_for_plain(course: Course, radius: F64, numbers: [Number], crosses: [Disc]) -> Disc? {
  claim if result is some(place) {
    (any point in course.points { identical(place.center, point) })
      and every other in numbers { place.is_clear_of(other.place) }
  }

  if course.shown().size <= label_point { return none }
  nearest_room(course.shown(), earliest_point, radius, numbers, crosses)
}

// The free place that's nearest to the usual one, so that a number doesn't leap about.
fn nearest_room(
  points: [Vector],
  first: Int,
  radius: F64,
  numbers: [Number],
  crosses: [Disc],
) -> Disc? {
  claim if result is some(place) {
    (any point in points { identical(place.center, point) })
      and every other in numbers { place.is_clear_of(other.place) }
  }

  for step in 0..points.size + label_point {
    for index in [label_point + step, label_point - step] {
      if not first <= index < points.size { continue }
      place = Disc { center: points[index], radius }
      if numbers.all(other => place.is_clear_of(other.place))
          and crosses.all(cross => place.is_clear_of(cross)) {
        return place
      }
    }
  }

  none
}
