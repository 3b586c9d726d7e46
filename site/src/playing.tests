// Steps that the page tests share.
import page { Rect }
import test_tabs { BrowserTab, css, open_tab, wait }
import ./game { Atlas }
import ./paint/camera { Camera }
import ./rules/chart { Chart }
import ./rules/reef { Reef }
import ./rules/session { Session }
import ./rules/vector { Vector }
import ./rules/waters { Waters }
import ./scenery { Scenery }

// Opens a reef, and waits until its dive has just begun. The frames are few, so tests are quick.
pub fn dive_into(title: Str) -> BrowserTab {
  tab = open_tab("/")
  tab.resize(900, 560)
  tab.set_frame_rate(10)
  tab.click("Dive into {title}")
  wait(1400ms)
  tab
}

// Makes Uncharted the reef with this number.
pub data FixedAtlas { number: Int }

pub FixedAtlas is Atlas {
  fn pick_reef(self) -> Int { @number }
}

// What a press would do now, such as "Flood 6".
pub fn order(tab: BrowserTab) -> Text { tab.texts(css(".order")).join("") }

pub fn counts(tab: BrowserTab) -> List<Text> { tab.texts(css(".counts dd")) }

// The heading of each dialog that's open.
pub fn dialogs(tab: BrowserTab) -> List<Text> { tab.texts(css("dialog h2")) }

// Whether a player's dive in Rose Arches is about to begin.
pub fn is_new_dive(tab: BrowserTab) -> Bool {
  dialogs(tab).is_empty()
    and tab.is_visible("Get ready. Space, a click or a tap presses the valve.")
    and counts(tab) == ["0 par 10", "0"]
}

// Presses whenever the page says to, until the results are shown, and counts the presses.
pub fn follow_the_advice(tab: BrowserTab) -> Int {
  var presses = 0
  for _ in 0..600 {
    screen = tab.screen()
    if screen.contains("All reefs") { return presses }
    if screen.contains("Press now") {
      tab.press("space")
      presses += 1
    }

    wait(300ms)
  }

  panic("the dive didn't end")
}

// The part of the screen that the page keeps the shell in.
pub fn lane_of(tab: BrowserTab) -> Rect {
  box = tab.bounding_box(css("#lane"))
  Rect { x: box.x, y: box.y, width: box.width, height: box.height }
}

// What the page shows of a reef with its usual seed, before the dive has begun.
pub fn first_camera(tab: BrowserTab, waters: Waters) -> Camera {
  session = Session(Frozen.of(Chart.survey(waters, waters.seed)), :player)
  sea = tab.bounding_box(css("#sea"))
  screen = Vector { x: sea.width, y: sea.height }
  Camera(screen, lane_of(tab), Scenery(session).focus, session.position(), session.dive.radius())
}

// A pixel's color, written as "#rrggbb".
pub fn color_at(tab: BrowserTab, selector: Str, point: Vector) -> Text {
  color = tab.color_at(css(selector), point.x, point.y)
  "#{color.r.hex(2)}{color.g.hex(2)}{color.b.hex(2)}"
}

// The color of the results' chart at a point of a reef. It shows 900 of depth, and 120 past each
// end of the dive.
pub fn on_chart(tab: BrowserTab, reef: Reef, point: Vector) -> Text {
  box = tab.bounding_box(css(".results canvas"))
  x = (point.x - 680.0) / (reef.finish - 560.0) * box.width
  color_at(tab, ".results canvas", Vector { x, y: point.y / 900.0 * box.height })
}
