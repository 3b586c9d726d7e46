import test_tabs { TestColor }
import ../testing/twin { Twin }
import ./numbers { place_numbers }

fn name_of(color: TestColor) -> Text {
  if color.r > 180 and color.g > 160 and color.b < 150 { return "gold" }
  if color.r > 90 and color.r > color.g + 30 { return "red" }
  if color.r > 24 and color.r <= color.g <= color.b { "white" } else { "{color}" }
}

// A point of a course that's in open water on the screen, before the line fades, and clear of the
// shell, the pearl and all the other lines and numbers.
fn clear_point(twin: Twin, course: Course, courses: [Course]) -> Vector? {
  reef = twin.session.chart.reef()
  others = courses.filter(other => other != course).flat_map(other => other.points)
  numbers = place_numbers(twin.forecast(), 1, 1.0)
  points = course.shown()
  points[..points.size * 2 / 3].first_where(point => {
    (top, bottom) = reef.room_at(point.x, 60.0)
    top < point.y < bottom
      and point.x < twin.camera().right()
      and (point - twin.session.position()).length() > 80.0
      and reef.pearls.all(pearl => (point - pearl).length() > 80.0)
      and numbers.all(number => (point - number.place.center).length() > 16.0)
      and others.all(other => (point - other).length() > 18.0)
  })
}

fn is_ringed(twin: Twin, pearl: Vector) -> Bool {
  ring = List.filled_by(12, i => pearl + Vector.at_angle(0.52 * F64(i)) * 34.0)
  ring.count(point => name_of(twin.in_sea(point)) == "gold") >= 4
}

// Checks each line that can be told from the others, and says what it was.
fn read_lines(twin: Twin) -> List<Text> {
  forecast = twin.forecast()
  is_on_course = forecast.unpressed.catches_pearl()
  if twin.session.dive.next_pearl(twin.session.chart.reef()) is some(pearl) {
    if twin.camera().sees(pearl.x, -40.0) { expect is_ringed(twin, pearl) == is_on_course }
  }

  var seen = List<Text>()
  courses = [forecast.unpressed, forecast.pressed] + forecast.later.map(branch => branch.course)
  for i, course in courses {
    // The dots are drawn over the branches.
    point = clear_point(twin, course, if i == 0 { courses[..2] } else { courses[..] }) else continue
    (kind, usual) = match i {
      0 => ("dots", "white")
      1 => ("press", "red")
      else => ("branch", "white")
    }

    // Once the shell is on course, only its own dots are gold.
    is_gold = course.catches_pearl() and (i == 0 or not is_on_course)
    color = if is_gold { "gold" } else { usual }
    expect "{name_of(twin.in_sea(point))} {kind}" == "{color} {kind}"
    seen.push("{color} {kind}")
  }

  seen
}

test "gold marks the lines that lead to the pearl, and no others" with test_tabs {
  set_time_limit(180s)
  var twin = Twin(), seen = Set<Text>()
  while twin.session.dive.fates.is_empty() {
    if 6 <= twin.session.dive.shell.dwell < 12 {
      twin.look(it => for line in read_lines(it) { seen.add(line) })
    } else {
      twin.run_frame()
    }

    if twin.is_time_to_press() { twin.press() }
  }

  expect seen
    == Set.of(["gold dots", "white dots", "gold press", "red press", "gold branch", "white branch"])
}

// A number's disc is gold above and below its digits, where a line is far too thin to be.
fn has_gold_number(twin: Twin, course: Course) -> Bool {
  course.shown().any(point => {
    [-8.5, 8.5].all(y => name_of(twin.in_sea(point + Vector { y })) == "gold")
  })
}

test "a gold line has its number, even if it's the last chance of the pearl" with test_tabs {
  set_time_limit(120s)
  var twin = Twin()
  while twin.session.dive.ticks < 276 { twin.run_frame() }
  twin.press()
  while twin.session.dive.ticks < 450 { twin.run_frame() }

  // Only chamber 6 can save this dive, and it would have the pearl within a second of the press.
  twin.look(it => {
    golden = it.forecast().later.filter(branch => branch.course.catches_pearl())
    expect golden.map(branch => (branch.chamber, branch.course.catch_at)) == [(6, some(8))]
    expect has_gold_number(it, golden[0].course)
  })
}
