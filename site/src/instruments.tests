import test_tabs { BrowserTab, css, wait }
import ./rules/spiral { Chamber, chambers, spot }
import ./testing/pixels { color_at }
import ./testing/steps { dive_into }
import ./testing/words { order }

with test_tabs

// These were worked out by hand from the chambers' measurements. Chamber 7 is 27% of the capacity,
// and lies toward the bow. Chamber 4 is 13% of it, and lies toward the stern.
test "the gauges give the lift and tilt of the flooded chambers" {
  set_time_limit(120s)
  (delay, shown_lift, shown_tilt) =
    each((0ms, "↑ 55%", "↑ 13°"), (500ms, "↓ 41%", "↓ 13°"), (1400ms, "↑ 26%", "↓ 9°"))
  tab = dive_into(:arches)
  expect tab.texts(css(".gauges dd")) == ["↑ 1%", "↓ 3°"]
  wait(delay)
  tab.press("space")
  expect tab.texts(css(".gauges dd")) == [shown_lift, shown_tilt]
}

// The dial's color at a point of the shell, when the shell is tilted by so many degrees.
fn on_dial(tab: BrowserTab, point: Vector, degrees: F64) -> Text {
  width = tab.bounding_box(css(".dial canvas")).width
  seen = (point + Vector { x: 0.02, y: 0.14 }).turned(degrees.to_radians()) * (width * 0.51)
  color_at(tab, ".dial canvas", seen + Vector { x: width, y: width } / 2.0)
}

// Reads a chamber as water or air, from the pixels round the point where the physics has its
// weight.
fn fill_on_dial(tab: BrowserTab, chamber: Chamber, degrees: F64) -> Text {
  middle = Vector { x: F64(chamber.forward), y: F64(chamber.down) } / 1000.0
  colors = List.filled_by(9, i => {
    on_dial(tab, middle + Vector { x: F64(i % 3 - 1), y: F64(i / 3 - 1) } * 0.035, degrees)
  })

  match (colors.has("#1668c4"), colors.has("#fbf3df")) {
    (true, false) => "W"
    (false, true) => "a"
    else => "?"
  }
}

fn fills_on_dial(tab: BrowserTab, degrees: F64) -> Text {
  chambers[..7].map(chamber => fill_on_dial(tab, chamber, degrees)).join("")
}

test "the dial shows water and air where the physics has them, and tilts with the shell" {
  set_time_limit(120s)
  tab = dive_into(:arches, (1500, 950), after: 200ms)
  expect fills_on_dial(tab, 0.0) == "WaaWWaa"

  wait(1200ms)
  tab.press("space")
  wait(3200ms)
  expect fills_on_dial(tab, -13.0) == "aaaWWaa"
}

test "the chamber that's ringed on the dial is the one that a press would change" {
  set_time_limit(120s)
  (delay, place) = each((500ms, 1), (1400ms, 3))
  tab = dive_into(:arches, (1500, 950))
  wait(delay)
  expect order(tab).ends_with(" {7 - place}")
  ringed = [0, 1, 2, 3, 4].filter(it => on_dial(tab, spot(F64(it) + 0.5, 1.0), 2.5) == "#ff6b5e")
  expect ringed == [place]
}
