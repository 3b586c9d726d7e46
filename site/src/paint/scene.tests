import test_tabs
import ../rules/chart { Chart }
import ../rules/dive { Fate }
import ../rules/pilot { Route }
import ../testing/pixels { color_at, first_corner }
import ../testing/screens { laptop }
import ../testing/steps { dive_into }
import ../testing/twin { Twin }

test "the sea shows the pearl, and where a press would lead" with test_tabs {
  set_time_limit(120s)
  tab = dive_into(:lagoon, laptop, after: 200ms)
  reef = Chart.survey(:lagoon, 1).reef()
  (pearl, corner) = (reef.pearls[0], first_corner(tab, reef))
  expect color_at(tab, "#sea", pearl - corner) == "#ffffff"

  pressed = Route { reef, presses: [0] }.replay().track
  unpressed = Route { reef, presses: [] }.replay().track
  expect color_at(tab, "#sea", pressed[210] - corner) == "#ff6b5e"
  expect color_at(tab, "#sea", unpressed[300] - corner) == "#ffffff"
}

test "a pearl that's caught is gone from the sea, and one that's missed is dimmed" with test_tabs {
  set_time_limit(120s)
  (is_steered, fate, dimmest, brightest) =
    each((true, Fate.caught, 0, 50), (false, Fate.missed, 70, 110))
  var twin = Twin()
  pearl = twin.session.chart.reef().pearls[0]
  while twin.session.position().x < pearl.x + 250.0 {
    twin.run_frame()
    if is_steered and twin.is_time_to_press() { twin.press() }
  }

  expect twin.session.dive.fates == [fate]
  twin.look(it => expect dimmest <= it.in_sea(pearl).r <= brightest)
}
