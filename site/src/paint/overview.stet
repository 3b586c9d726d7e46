// A whole reef at a glance, with the route that was swum and the pilot's.
import browser
import ../rules/dive { start }
import ../rules/reef { Reef, Wall }
import ../rules/session { Session }
import ../rules/vector { Vector }
import ./colors { colors_of }
import ./strokes { Pen, disc, faded, fill, fit, gold, shade_down, stroke, trace_circle, trace_line }
import ./strokes { trace_shape, valve_color }

const deepest = 900.0
const margin = 120.0

// Squeezes a reef into a picture of this size.
data Frame { size: Vector, finish: F64 }

fn Frame.place(self, point: Vector) -> Vector {
  across = (point.x - start.x + margin) / (@finish - start.x + 2.0 * margin)
  Vector { x: across * @size.x, y: point.y / deepest * @size.y }
}

pub fn paint_overview(pen: Pen, session: Session) {
  reef = session.chart.reef()
  frame = Frame { size: fit(pen), finish: reef.finish }
  colors = colors_of(session.chart.waters)
  shade_down(pen, 0.0, frame.size.y, [colors.water, colors.depths])
  pen.fill_rect(0, 0, frame.size.x, frame.size.y)
  for (wall, beyond) in [(reef.floor, 2.0 * deepest), (reef.roof, -deepest)] {
    trace_wall(pen, frame, wall, beyond)
    fill(pen, colors.bedrock)
    stroke(pen, faded(colors.crust, 0.7), 1.5)
  }

  pen.set_line_dash([1.0, 5.0])
  trace_line(pen, session.chart.route.replay().track.map(point => frame.place(point)))
  stroke(pen, gold, 2.0)
  pen.set_line_dash(List<F64>())
  if session.helm == :player {
    trace_line(pen, session.track.map(point => frame.place(point)))
    stroke(pen, valve_color, 2.5)
  }

  for i, pearl in reef.pearls {
    is_caught = session.dive.fates.get(i) == :caught
    disc(pen, frame.place(pearl), 5.5, if is_caught { "#ffffff" } else { colors.bedrock })
    stroke(pen, "#ffffff", 1.5)
  }
}

// Traces a wall's edge, and closes the shape at a depth that's out of the picture.
fn trace_wall(pen: Pen, frame: Frame, wall: Wall, beyond: F64) {
  end = frame.finish + start.x
  edge = List.filled_by(201, i => end * F64(i) / 200.0).map(x => Vector { x, y: wall.depth_at(x) })
  corners = edge + [Vector { x: end, y: beyond }, Vector { y: beyond }]
  trace_shape(pen, corners.map(corner => frame.place(corner)))
}
