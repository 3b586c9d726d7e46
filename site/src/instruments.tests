import test_tabs { css, wait }
import ./testing/steps { dive_into }

with test_tabs

// These were worked out by hand from the chambers' measurements. Chamber 7 is 27% of the capacity,
// and lies toward the bow. Chamber 4 is 13% of it, and lies toward the stern.
test "the gauges give the lift and tilt of the flooded chambers" {
  set_time_limit(120s)
  (delay, shown_lift, shown_tilt) =
    each((0ms, "↑ 55%", "↑ 13°"), (500ms, "↓ 41%", "↓ 13°"), (1400ms, "↑ 26%", "↓ 9°"))
  tab = dive_into(:arches)
  expect tab.texts(css(".gauges dd")) == ["↑ 1%", "↓ 3°"]
  wait(delay)
  tab.press("space")
  expect tab.texts(css(".gauges dd")) == [shown_lift, shown_tilt]
}
