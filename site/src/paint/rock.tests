// The rock that's seen is the rock that's scraped.
import random
import test_tabs { TestColor, css }
import ../game { Atlas }
import ../rules/chart { Chart }
import ../rules/dive { Dive }
import ../rules/waters { Waters, uncharted_reefs }
import ../testing/pixels { first_camera, first_corner }
import ../testing/screens { laptop }
import ../testing/steps { FixedAtlas, dive_into }
import ../testing/twin { Twin }
import ../testing/words { counts }
import ./colors { colors_of }

test "the lagoon's floor is sand on top, and rock below" with test_tabs {
  set_time_limit(120s)
  tab = dive_into(:lagoon, laptop, after: 200ms)
  reef = Chart.survey(:lagoon, 1).reef()
  corner = first_corner(tab, reef)

  // Only the sand on top of the rock has more red in it than blue.
  for x in [1000.0, 1200.0, 1640.0] {
    top = Vector { x, y: reef.floor.depth_at(x) + 3.0 } - corner
    sand = tab.color_at(css("#sea"), top.x, top.y)
    rock = tab.color_at(css("#sea"), top.x, top.y + 12.0)
    expect sand.r > sand.b and rock.r < rock.b
  }
}

// The grotto's rock is edged in a bright teal, and is otherwise darker than its water.
fn expect_rock_edge(twin: Twin, edge: Vector, inward: F64) {
  expect twin.in_sea(edge + Vector { y: 3.0 * inward }).g > 130
  expect twin.in_sea(edge + Vector { y: 14.0 * inward }).g < 90
}

test "a cave's roof and floor are drawn where they stop the shell" with test_tabs {
  set_time_limit(120s)
  var twin = Twin()
  twin.look(
    it => for x in [620.0, 1020.0, 1420.0] {
      reef = it.session.chart.reef()
      expect_rock_edge(it, Vector { x, y: reef.roof.depth_at(x) }, -1.0)
      expect_rock_edge(it, Vector { x, y: reef.floor.depth_at(x) }, 1.0)
    }
  )
}

test "the ring is touching the floor when the first scrape is counted" with test_tabs {
  set_time_limit(120s)
  var twin = Twin(:arches)
  while twin.session.dive.ticks < 762 { twin.run_frame() }
  twin.look(it => expect counts(it.tab) == ["0 par 10", "0"])
  twin.look(it => {
    expect counts(it.tab) == ["0 par 10", "1"] and it.has_ring(44.0)

    // Somewhere the floor's pink crust is right outside the ring.
    expect List.filled_by(30, i => F64(3 * i).to_radians()).any(angle => {
      color = it.in_sea(it.session.position() + Vector.at_angle(angle) * 47.0)
      color.r > 200 and color.r > color.g + 50
    })
  }, pixel_ratio: 2.0)
}

fn expect_rock_at_first_scrape(number: Int, tick: Int) {
  var twin = Twin(:uncharted, number: number)
  twin.swim_to(tick - 1)
  expect counts(twin.tab)[1] == "0"
  twin.swim_to(tick)
  expect counts(twin.tab)[1] == "1"

  twin.tab.press("escape")
  twin.look_while_still(it => {
    // Silt has the crust's color and fills the gap, so this looks for the dark rock behind the
    // crust. That's 7 units in from the tip of the roof, and far less blue than the water there.
    above = List.filled_by(51, i => Vector.at_angle(F64(2 * i - 140).to_radians()))
    reach = it.session.dive.radius() + 3.0 + 7.0
    expect above.any(way => it.in_sea(it.session.position() + way * reach).b < 140)
  })
}

test "in Uncharted No. 9463, rock shows within 3 units of the ring at the first scrape"
    with test_tabs, Atlas = FixedAtlas { number: 9463 } {
  set_time_limit(120s)
  expect_rock_at_first_scrape(9463, 708)
}

test "in Uncharted No. 10728, rock shows within 3 units of the ring at the first scrape"
    with test_tabs, Atlas = FixedAtlas { number: 10_728 } {
  set_time_limit(120s)
  expect_rock_at_first_scrape(10_728, 1248)
}

// The first 6 units of rock are its crust, which a little of the darker rock shows through.
fn is_crust(color: TestColor, waters: Waters) -> Bool {
  crust = colors_of(waters).crust
  [(1, color.r), (3, color.g), (5, color.b)].all(((at, seen)) => {
    full = crust[at..at + 2].parse_digits(16) else panic("a color has six hex digits")
    full * 3 / 4 <= Int(seen) <= full + 4
  })
}

test "in every reef, the rock's edge is painted where it stops the shell, corners and all"
    with test_tabs, Atlas = FixedAtlas { number: Waters.uncharted.seed } {
  set_time_limit(240s)
  waters = each(Waters.all)
  tab = dive_into(waters, (3200, 1000), after: 100ms)

  (camera, chart) = (first_camera(tab, waters), Chart.survey(waters, waters.seed))
  var astray = List<F64>(), seen = 0
  for slot in camera.slots(column_width / 2.0, 0.0).filter(it => camera.sees(it.x, -40.0)) {
    for (wall, inward) in [(chart.reef().floor, 1.0), (chart.reef().roof, -1.0)] {
      point = Vector { x: slot.x, y: wall.depth_at(slot.x) + 2.5 * inward }
      if not camera.corner.y < point.y < camera.bottom() { continue }
      pixel = camera.on_screen(point)
      if not is_crust(tab.color_at(css("#sea"), pixel.x, pixel.y), waters) { astray.push(slot.x) }
      seen += 1
    }
  }

  expect astray == [] and seen >= 60
}

// The shell is painted up to a tick behind the dive, and the ring's stroke reaches 1.9 past its
// radius.
test "at any scrape, that edge is within 3 units of the ring" (seed: Int) {
  set_time_limit(240s)
  var rng = random.new(seed), dive = Dive()
  chart = Chart.survey(:uncharted, 1 + rng.below(uncharted_reefs))
  while not dive.is_over(chart.reef()) {
    if rng.below(100) == 0 { dive.press() }
    before = copy dive
    dive.advance(chart.reef())
    if dive.scrapes == before.scrapes { continue }
    for center in [before.body.position, dive.body.position] {
      along = List.filled_by(281, i => center.x + F64(i - 140) / 2.0)
      expect [chart.reef().floor, chart.reef().roof].any(wall => along.any(x => {
        (Vector { x, y: wall.depth_at(x) } - center).length() <= before.radius() + 1.9 + 3.0
      }))
    }
  }
}
