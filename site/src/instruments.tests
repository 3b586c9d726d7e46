import test_tabs { BrowserTab, css, open_tab, wait }
import ./playing { color_at, dive_into }
import ./rules/spiral { chambers }

with test_tabs

// These were worked out by hand from the chambers' measurements. Chamber 7 is 27% of the capacity,
// and lies toward the bow. Chamber 4 is 13% of it, and lies toward the stern.
test "the gauges give the lift and tilt of the flooded chambers" {
  (delay, shown_lift, shown_tilt) =
    each((0ms, "↑ 55%", "↑ 13°"), (500ms, "↓ 41%", "↓ 13°"), (1400ms, "↑ 26%", "↓ 9°"))
  tab = dive_into("Rose Arches")
  expect tab.texts(css(".gauges dd")) == ["↑ 1%", "↓ 3°"]
  wait(delay)
  tab.press("space")
  expect tab.texts(css(".gauges dd")) == [shown_lift, shown_tilt]
}

// Reads each chamber, outermost first, from the pixels round the point where the physics has its
// weight.
fn fills_on_dial(tab: BrowserTab, degrees: F64) -> Text {
  width = tab.bounding_box(css(".dial canvas")).width
  chambers[..7]
    .map(chamber => {
      middle = Vector { x: F64(chamber.forward), y: F64(chamber.down) } / 1000.0
      colors = List.filled_by(9, i => {
        near = middle + Vector { x: F64(i % 3 - 1), y: F64(i / 3 - 1) } * 0.035
        seen = (near + Vector { x: 0.02, y: 0.14 }).turned(degrees.to_radians()) * (width * 0.51)
        color_at(tab, ".dial canvas", seen + Vector { x: width, y: width } / 2.0)
      })

      match (colors.has("#1668c4"), colors.has("#fbf3df")) {
        (true, false) => "W"
        (false, true) => "a"
        else => "?"
      }
    })
    .join("")
}

test "the dial shows water and air where the physics has them, and tilts with the shell" {
  set_time_limit(120s)
  tab = open_tab("/")
  tab.resize(1500, 950)
  tab.set_frame_rate(10)
  tab.click("Dive into Rose Arches")
  wait(200ms)
  expect fills_on_dial(tab, 0.0) == "WaaWWaa"

  wait(1200ms)
  tab.press("space")
  wait(3200ms)
  expect fills_on_dial(tab, -13.0) == "aaaWWaa"
}
