// The water, the sky above it, and everything that's too far away to touch.
import browser
import math { tau }
import ../rules/vector { Vector }
import ./camera { Camera }
import ./colors { Colors }
import ./strokes { Pen, faded, fill, shade_down, stroke, trace_line, trace_shape }

pub fn paint_water(pen: Pen, camera: Camera, colors: Colors, time: F64) {
  shade_down(pen, 0.0, 850.0, [colors.shallows, colors.water, colors.depths])
  pen.fill_rect(camera.corner.x, camera.corner.y, camera.size.x, camera.size.y)
  paint_ridge(pen, camera, 0.2, 500.0, faded(colors.depths, 0.4))
  paint_sunbeams(pen, camera, colors, time)
  paint_ridge(pen, camera, 0.45, 640.0, faded(colors.bedrock, 0.3))
  paint_motes(pen, camera, time)
  paint_sky(pen, camera, colors, time)
}

fn paint_sky(pen: Pen, camera: Camera, colors: Colors, time: F64) {
  if camera.corner.y > 20.0 { return }

  waves = camera.slots(20.0, 20.0).map(slot => {
    height = 5.0 * (slot.x * 0.018 + time * 1.3).sin() + 3.0 * (slot.x * 0.041 - time * 1.9).sin()
    Vector { x: slot.x, y: height }
  })

  top = camera.corner.y - 20.0
  trace_shape(
    pen,
    waves + [Vector { x: camera.right(), y: top }, Vector { x: camera.corner.x, y: top }],
  )
  shade_down(pen, -330.0, 0.0, [colors.shallows, colors.sky])
  pen.fill()
  trace_line(pen, waves)
  stroke(pen, "#ffffff22", 18.0)
  stroke(pen, "#ffffffaa", 3.0)
}

fn paint_sunbeams(pen: Pen, camera: Camera, colors: Colors, time: F64) {
  shade_down(pen, 0.0, 720.0, [faded("#fffbe0", 0.2 * colors.daylight), "#fffbe000"])
  for slot in camera.slots(190.0, 380.0, pace: 0.35) {
    x = slot.x + 120.0 * slot.chance(1)
    width = 20.0 + 60.0 * slot.chance(2)
    pen.global_alpha = 0.55 + 0.45 * (time * 0.5 + tau * slot.chance(3)).sin()
    trace_shape(pen, [
      Vector { x, y: 0.0 },
      Vector { x: x + width, y: 0.0 },
      Vector { x: x + width * 2.4 - 260.0, y: 720.0 },
      Vector { x: x - 260.0, y: 720.0 },
    ])
    pen.fill()
  }

  pen.global_alpha = 1.0
}

fn paint_ridge(pen: Pen, camera: Camera, pace: F64, depth: F64, color: Str) {
  crest = camera.slots(22.0, 22.0, pace: pace).map(slot => {
    along = F64(slot.index) + depth
    height =
      70.0 * (along * 0.09).sin() + 46.0 * (along * 0.23).sin() + 18.0 * (along * 0.61).sin().abs()
    Vector { x: slot.x, y: depth - height }
  })

  trace_shape(pen, crest + bottom_corners(camera))
  fill(pen, color)
}

// The corners that close a shape whose top edge has been traced from left to right. They're far
// down, so that no edge dips below them.
pub fn bottom_corners(camera: Camera) -> List<Vector> {
  y = camera.bottom() + 2000.0
  [Vector { x: camera.right() + 100.0, y }, Vector { x: camera.corner.x - 100.0, y }]
}

// Specks that hang in the water, by which the eye judges the shell's speed.
fn paint_motes(pen: Pen, camera: Camera, time: F64) {
  pen.begin_path()
  for slot in camera.slots(16.0, 20.0, pace: 0.8) {
    x = slot.x + 9.0 * (time * 0.4 + tau * slot.chance(4)).sin()
    y = (slot.chance(5) * 880.0 + time * (3.0 + 6.0 * slot.chance(6))).floor_mod(880.0)
    pen.move_to(x, y)
    pen.arc(x, y, 0.7 + 1.3 * slot.chance(7), 0, tau)
  }

  fill(pen, "#ffffff38")
}
