import test_tabs { css }
import ../rules/chart { Chart }
import ../rules/dive { Fate, start }
import ../rules/pilot { Route }
import ../rules/vector { Vector }
import ../testing/pixels { color_at, lane_of }
import ../testing/screens { laptop }
import ../testing/steps { dive_into }
import ../testing/twin { Twin }

test "the sea shows the pearl, the rock, and where a press would lead" with test_tabs {
  set_time_limit(120s)
  tab = dive_into(:lagoon, laptop, after: 200ms)

  // The dive hasn't begun, and on a screen of this size a unit of the sea is one pixel.
  reef = Chart.survey(:lagoon, 1).reef()
  pearl = reef.pearls[0]
  corner = Vector {
    x: start.x + 45.0 - 110.0 - lane_of(tab).x,
    y: (start.y + pearl.y) / 2.0 - 400.0,
  }

  expect color_at(tab, "#sea", pearl - corner) == "#ffffff"

  pressed = Route { reef, presses: [0] }.replay().track
  unpressed = Route { reef, presses: [] }.replay().track
  expect color_at(tab, "#sea", pressed[210] - corner) == "#ff6b5e"
  expect color_at(tab, "#sea", unpressed[300] - corner) == "#ffffff"

  // Only the sand on top of the rock has more red in it than blue.
  for x in [1000.0, 1200.0, 1640.0] {
    top = Vector { x, y: reef.floor.depth_at(x) + 3.0 } - corner
    sand = tab.color_at(css("#sea"), top.x, top.y)
    rock = tab.color_at(css("#sea"), top.x, top.y + 12.0)
    expect sand.r > sand.b and rock.r < rock.b
  }
}

// The grotto's rock is edged in a bright teal, and is otherwise darker than its water.
fn expect_rock_edge(twin: Twin, edge: Vector, inward: F64) {
  expect twin.in_sea(edge + Vector { y: 3.0 * inward }).g > 130
  expect twin.in_sea(edge + Vector { y: 14.0 * inward }).g < 90
}

test "a cave's roof and floor are drawn where they stop the shell" with test_tabs {
  set_time_limit(120s)
  var twin = Twin()
  twin.look(
    it => for x in [620.0, 1020.0, 1420.0] {
      reef = it.session.chart.reef()
      expect_rock_edge(it, Vector { x, y: reef.roof.depth_at(x) }, -1.0)
      expect_rock_edge(it, Vector { x, y: reef.floor.depth_at(x) }, 1.0)
    }
  )
}

test "a pearl that's caught is gone from the sea, and one that's missed is dimmed" with test_tabs {
  set_time_limit(120s)
  (is_steered, fate, dimmest, brightest) =
    each((true, Fate.caught, 0, 50), (false, Fate.missed, 70, 110))
  var twin = Twin()
  pearl = twin.session.chart.reef().pearls[0]
  while twin.session.position().x < pearl.x + 250.0 {
    twin.run_frame()
    if is_steered and twin.is_time_to_press() { twin.press() }
  }

  expect twin.session.dive.fates == [fate]
  twin.look(it => expect dimmest <= it.in_sea(pearl).r <= brightest)
}
