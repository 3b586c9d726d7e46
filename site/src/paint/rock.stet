// The floor and the roof, drawn along the very lines that stop the shell, corners and all.
import browser
import math { tau }
import ../rules/reef { Reef, Wall, column_width }
import ../rules/vector { Vector }
import ./camera { Camera }
import ./colors { Colors }
import ./strokes { Pen, faded, fill, shade_down, stroke, trace_line, trace_shape }
import ./water { bottom_corners }

pub fn paint_floor(pen: Pen, camera: Camera, reef: Reef, colors: Colors) {
  edge = edge_of(reef.floor, camera)
  trace_shape(pen, edge + bottom_corners(camera))
  shade_down(pen, 420.0, 960.0, [colors.rock, colors.bedrock])
  pen.fill()
  paint_layers(pen, edge, 1.0, colors)
  paint_stones(pen, camera, reef.floor, 1.0, colors)
}

pub fn paint_roof(pen: Pen, camera: Camera, reef: Reef, colors: Colors) {
  if reef.roof.depths.size == 1 { return }

  edge = edge_of(reef.roof, camera)
  trace_shape(
    pen,
    edge + bottom_corners(camera).map(corner => Vector { ..corner, y: camera.corner.y - 2000.0 }),
  )
  shade_down(pen, -120.0, 380.0, [colors.bedrock, colors.rock])
  pen.fill()
  paint_layers(pen, edge, -1.0, colors)
  paint_stones(pen, camera, reef.roof, -1.0, colors)
}

fn edge_of(wall: Wall, camera: Camera) -> List<Vector> {
  camera.slots(column_width, 2.0 * column_width)
    .map(slot => Vector { x: slot.x, y: wall.depth_at(slot.x) })
}

// `inward` is 1 if the rock is below its edge, and -1 if it's above.
fn paint_layers(pen: Pen, edge: [Vector], inward: F64, colors: Colors) {
  for (depth, width, opacity) in [(3.0, 6.0, 0.85), (10.0, 16.0, 0.16), (24.0, 40.0, 0.07)] {
    trace_line(pen, edge.map(point => point + Vector { y: depth * inward }))
    stroke(pen, faded(colors.crust, opacity), width)
  }
}

fn paint_stones(pen: Pen, camera: Camera, wall: Wall, inward: F64, colors: Colors) {
  pen.begin_path()
  for slot in camera.slots(13.0, 30.0) {
    sunk = slot.chance(1)
    y = wall.depth_at(slot.x) + inward * (28.0 + 420.0 * sunk * sunk)
    size = 3.0 + 13.0 * slot.chance(2) * slot.chance(3)
    pen.move_to(slot.x + size * 1.5, y)
    pen.ellipse(slot.x, y, size * 1.5, size, 0, 0, tau)
  }

  fill(pen, faded(colors.crust, 0.09))
}
