// Reading what the page paints.
import page { Rect }
import test_tabs { BrowserTab, css }
import ../paint/camera { Camera }
import ../rules/chart { Chart }
import ../rules/reef { Reef }
import ../rules/session { Session }
import ../rules/vector { Vector }
import ../rules/waters { Waters }
import ../scenery { Scenery }

// The part of the screen that the page keeps the shell in.
pub fn lane_of(tab: BrowserTab) -> Rect {
  box = tab.bounding_box(css("#lane"))
  Rect { x: box.x, y: box.y, width: box.width, height: box.height }
}

// What the page shows of a reef with its usual seed, before the dive has begun.
pub fn first_camera(tab: BrowserTab, waters: Waters) -> Camera {
  session = Session(Frozen.of(Chart.survey(waters, waters.seed)), :player)
  sea = tab.bounding_box(css("#sea"))
  screen = Vector { x: sea.width, y: sea.height }
  Camera(screen, lane_of(tab), Scenery(session).focus, session.position(), session.dive.radius())
}

// A pixel's color, written as "#rrggbb".
pub fn color_at(tab: BrowserTab, selector: Str, point: Vector) -> Text {
  color = tab.color_at(css(selector), point.x, point.y)
  "#{color.r.hex(2)}{color.g.hex(2)}{color.b.hex(2)}"
}

// The color of the results' chart at a point of a reef. It shows 900 of depth, and 120 past each
// end of the dive.
pub fn on_chart(tab: BrowserTab, reef: Reef, point: Vector) -> Text {
  box = tab.bounding_box(css(".results canvas"))
  x = (point.x - 680.0) / (reef.finish - 560.0) * box.width
  color_at(tab, ".results canvas", Vector { x, y: point.y / 900.0 * box.height })
}
