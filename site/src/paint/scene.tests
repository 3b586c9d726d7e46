import test_tabs { css, open_tab, wait }
import ../playing { color_at }
import ../rules/chart { Chart }
import ../rules/dive { start }
import ../rules/pilot { Route }
import ../rules/vector { Vector }

test "the sea shows the pearl, the rock, and where a press would lead" with test_tabs {
  set_time_limit(120s)
  tab = open_tab("/")
  tab.resize(1280, 800)
  tab.set_frame_rate(10)
  tab.click("Dive into Glass Lagoon")
  wait(200ms)

  // The dive hasn't begun, and on a screen of this size a unit of the sea is one pixel.
  reef = Chart.survey(:lagoon, 1).reef()
  pearl = reef.pearls[0]
  corner = Vector { x: start.x + 45.0 - 0.29 * 1280.0, y: (start.y + pearl.y) / 2.0 - 400.0 }
  expect color_at(tab, "#sea", pearl - corner) == "#ffffff"

  pressed = Route { reef, presses: [0] }.replay().track
  unpressed = Route { reef, presses: [] }.replay().track
  expect color_at(tab, "#sea", pressed[210] - corner) == "#ff6b5e"
  expect color_at(tab, "#sea", unpressed[300] - corner) == "#ffffff"

  // Only the sand on top of the rock has more red in it than blue.
  for x in [1000.0, 1200.0, 1640.0] {
    top = Vector { x, y: reef.floor.depth_at(x) + 3.0 } - corner
    sand = tab.color_at(css("#sea"), top.x, top.y)
    rock = tab.color_at(css("#sea"), top.x, top.y + 12.0)
    expect sand.r > sand.b and rock.r < rock.b
  }
}
