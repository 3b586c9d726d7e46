// Reading what the page paints.
import page { Rect }
import test_tabs { BrowserTab, TestColor, css }
import ../paint/camera { Camera }
import ../rules/chart { Chart }
import ../rules/dive { start }
import ../rules/reef { Reef }
import ../rules/session { Session }
import ../rules/vector { Vector }
import ../rules/waters { Waters }
import ../scenery { Scenery }

// The part of the screen that the page keeps the shell in.
pub fn lane_of(tab: BrowserTab) -> Rect {
  box = tab.bounding_box(css("#lane"))
  Rect { x: box.x, y: box.y, width: box.width, height: box.height }
}

// What the page shows of a reef with its usual seed, before the dive has begun.
pub fn first_camera(tab: BrowserTab, waters: Waters) -> Camera {
  session = Session(Frozen.of(Chart.survey(waters, waters.seed)), :player)
  sea = tab.bounding_box(css("#sea"))
  screen = Vector { x: sea.width, y: sea.height }
  Camera(screen, lane_of(tab), Scenery(session).focus, session.position(), session.dive.radius())
}

// The point of the sea at the top left of a laptop's screen, before the dive has begun. It's worked
// out without the camera, and so checks that too.
pub fn first_corner(tab: BrowserTab, reef: Reef) -> Vector {
  Vector {
    x: start.x + 45.0 - 110.0 - lane_of(tab).x,
    y: (start.y + reef.pearls[0].y) / 2.0 - 400.0,
  }
}

// A pixel's color, written as "#rrggbb".
pub fn color_at(tab: BrowserTab, selector: Str, point: Vector) -> Text {
  color = tab.color_at(css(selector), point.x, point.y)
  "#{color.r.hex(2)}{color.g.hex(2)}{color.b.hex(2)}"
}

// The color of the results' chart at a point of a reef. It shows 900 of depth, and 120 past each
// end of the dive.
pub fn on_chart(tab: BrowserTab, reef: Reef, point: Vector) -> Text {
  box = tab.bounding_box(css(".results canvas"))
  x = (point.x - 680.0) / (reef.finish - 560.0) * box.width
  color_at(tab, ".results canvas", Vector { x, y: point.y / 900.0 * box.height })
}

// Points of the shell's ring, in radii. The rest of it is behind the animal.
pub const ring_points = List.filled_by(12, i => Vector.at_angle(F64(20 * i - 145).to_radians()))

pub const ring_color = TestColor { r: 0xff, g: 0xe6, b: 0xa6, a: 255 }
