import random
import test_tabs
import ../rules/chart { Chart }
import ../rules/dive { Dive }
import ../rules/pilot { follow }
import ../rules/reef { Reef }
import ../rules/waters { Waters }
import ../testing/digits { digit_at }
import ../testing/twin { Twin }
import ../testing/words { order }

// No two numbers overlap, and each line that needs one has one, on the part of it that's drawn.
fn expect_tidy(forecast: Forecast, boldness: F64) {
  numbers = place_numbers(forecast, 99, boldness)
  for i, a in numbers {
    for b in numbers[..i] {
      expect (a.place.center - b.place.center).length() > a.place.radius + b.place.radius
    }
  }

  for beats_away in 0..=forecast.later.size {
    course = if beats_away == 0 { forecast.pressed } else { forecast.later[beats_away - 1].course }
    is_gold = course.catches_pearl() and not forecast.unpressed.catches_pearl()
    match numbers.first_where(number => number.beats_away == beats_away) {
      some(number) => expect course.shown().has(number.place.center) and number.is_gold == is_gold
      none => expect not is_gold and (beats_away > 0 or course.shown().size <= 24)
    }
  }
}

test "all through each reef, on its route or along its rock, the numbers keep apart" {
  set_time_limit(120s)
  waters = Waters.all[each(0..Waters.all.size)]
  route = Chart.survey(waters, waters.seed).route
  presses = route.presses[..each(route.presses.size, 3)]
  var dive = Dive()
  while not dive.is_over(route.reef) {
    if dive.ticks % 25 == 0 {
      forecast = Forecast(dive, route.reef, waters.sight)
      for boldness in [1.0, 1.6] { expect_tidy(forecast, boldness) }
    }

    follow(edit dive, route.reef, presses)
  }
}

// Almost any press would catch this pearl, so its gold lines are many and short.
test "on the way to missing a pearl by a hair, the gold numbers keep apart" {
  set_time_limit(120s)
  var shrunk = 0
  for seed in 0..150 {
    var rng = random.new(seed), dive = Dive()
    for _ in 0..300 + rng.below(400) {
      if rng.below(60) == 0 { dive.press() }
      dive.advance(Reef {})
    }

    var passing = copy dive
    for _ in 0..200 { passing.advance(Reef {}) }
    heading = passing.body.velocity / passing.body.velocity.length()
    aside = Vector { x: -heading.y, y: heading.x } * (if seed % 2 == 0 { 1.0 } else { -1.0 })
    reef = Reef { pearls: [passing.body.position + aside * (dive.reach() + rng.float())] }
    while dive.fates.is_empty() {
      if dive.ticks % 11 == 0 {
        forecast = Forecast(dive, reef, 4)
        for boldness in [1.0, 1.6] { expect_tidy(forecast, boldness) }
        if place_numbers(forecast, 99, 1.6).any(number => number.place.radius < 16.0) {
          shrunk += 1
        }
      }

      dive.advance(reef)
    }
  }

  expect shrunk > 0
}

// The digit on each line, from the red one to the latest.
fn read_numbers(twin: Twin) -> List<Int> {
  numbers = place_numbers(twin.forecast(), 0, 1.0).sorted_by(number => number.beats_away)
  numbers.map(number => {
    pixel = twin.camera().on_screen(number.place.center)
    digit_at(twin.tab, "#sea", pixel, if number.beats_away == 0 { 17.5 } else { 13.1 }, false)
  })
}

test "each line has the number of the chamber to press for it" with test_tabs {
  set_time_limit(120s)
  var twin = Twin(:arches)
  while twin.session.dive.ticks < 294 { twin.run_frame() }
  twin.look(it => {
    expect it.forecast().later.map(branch => branch.beats_away) == [1, 2, 3, 4, 5, 6]
    expect order(it.tab) == "Drain 4" and read_numbers(it) == [4, 3, 2, 1, 7, 6, 5]
  }, pixel_ratio: 2.0)
}

// Round the rim of each number, where there's no digit, its disc is all one color.
fn expect_no_line_shows(twin: Twin) {
  for number in place_numbers(twin.forecast(), 0, 1.0) {
    rim = List.filled_by(20, i => Vector.at_angle(0.314 * F64(i)) * (number.place.radius - 2.2))
    colors = rim.map(point => twin.in_sea(number.place.center + point))
    expect colors.all(color => color == colors[0])
  }
}

test "no line runs over a number, at the start of Rose Arches or along its floor" with test_tabs {
  set_time_limit(120s)
  var twin = Twin(:arches)
  twin.press_r()
  twin.look_while_still(it => {
    expect read_numbers(it) == [7, 6, 5, 4, 3, 2, 1]
    expect_no_line_shows(it)
  })

  twin.wait_until_moving()
  while twin.session.dive.ticks < 620 { twin.run_frame() }
  twin.look(it => expect_no_line_shows(it))
}
