import ./chart { Chart }
import ./pilot { Route, follow }
import ./reef { Wall }
import ./waters { Waters }

// The dive's own points from here on, taken as a course takes them.
fn swum(take dive: Dive, reef: Reef, presses: [Int], ticks: Int) -> List<Vector> {
  var points = List<Vector>()
  for _ in 0..ticks {
    follow(edit dive, reef, presses)
    if dive.ticks % 6 == 0 { points.push(dive.body.position) }
  }

  points
}

test "each line of a forecast is just what the dive then does" {
  chart = Chart.survey(each(Waters.lagoon, Waters.vents, Waters.grotto), 1)
  reef = chart.reef()
  var dive = Dive()
  for _ in 0..each(0, 27, 300, 1234) { follow(edit dive, reef, chart.route.presses) }

  forecast = Forecast(dive, reef, 6)
  expect forecast.unpressed.points[1..] == swum(dive, reef, [], 360)
  expect forecast.pressed.points[1..] == swum(dive, reef, [dive.ticks], 360)
  for branch in forecast.later {
    tick = (dive.ticks / 28 + branch.beats_away) * 28 + 14
    points = swum(dive, reef, [tick], 360)
    expect branch.course.points[1..] == points[points.size + 1 - branch.course.points.size..]
  }
}

test "branches are named for the chambers that the valve comes to" {
  expect Forecast(Dive(), Reef {}, 6).later.map(branch => branch.chamber) == [6, 5, 4, 3, 2, 1]
}

test "a forecast tells a catch from a miss, and says where the rock is met" {
  var rising = Dive()
  rising.press()
  pearl = swum(rising, Reef {}, [], 240).last() else panic("there are no points")
  forecast = Forecast(Dive(), Reef { pearls: [pearl], floor: Wall { depths: [520.0] } }, 6)
  expect forecast.is_time_to_press() and forecast.next_chance() is none
  expect forecast.pressed.scrape_at is none and forecast.unpressed.scrape_at is none

  sinking = forecast.later[0].course
  expect sinking.points[sinking.scrape_at else 0].y == 520.0 - 44.0
}

// How far above or below the pearl a course is heading, judged by eye from where it ends.
fn aim(way: Course, pearl: Vector) -> F64 {
  if way.catches_pearl() { return 0.0 }
  if way.points.first_where(point => point.x >= pearl.x) is some(point) {
    return (point.y - pearl.y).abs()
  }

  (first, last) = (way.points[0], way.points[way.points.size - 1])
  (last.y + (last.y - first.y) / (last.x - first.x + 1.0) * (pearl.x - last.x) - pearl.y).abs()
}

// Plays as a newcomer might. It looks once a beat, and presses if no line on show is better.
fn follow_the_lines(chart: Chart) -> Dive {
  var dive = Dive()
  while not dive.is_over(chart.reef()) {
    if dive.shell.dwell == 18 and dive.next_pearl(chart.reef()) is some(pearl) {
      forecast = Forecast(dive, chart.reef(), chart.waters.sight)
      now = aim(forecast.pressed, pearl)
      is_best = forecast.later.all(branch => now <= aim(branch.course, pearl) + 40.0)
      if is_best and now < aim(forecast.unpressed, pearl) - 10.0 { dive.press() }
    }

    dive.advance(chart.reef())
  }

  dive
}

test "following the lines catches every pearl, and doing nothing catches two at most" {
  waters = each(Waters.all)
  chart = Chart.survey(waters, each(1, waters.seed))
  expect follow_the_lines(chart).pearls_caught() == chart.waters.pearls
  expect Route { reef: chart.reef(), presses: [] }.replay().end.pearls_caught() <= 2
}
