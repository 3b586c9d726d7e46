// The things in a reef that a dive is about: pearls, vents and the finish.
import browser
import math { tau }
import ../rules/dive { Dive }
import ../rules/reef { Reef, Vent, pearl_radius, vent_radius }
import ../rules/vector { Vector }
import ./camera { Camera, Slot }
import ./creature { brass, dark_brass }
import ./strokes { Pen, disc, faded, fill, glow, stroke, trace_circle, trace_line, trace_shape }

pub fn paint_pearls(pen: Pen, camera: Camera, reef: Reef, dive: Dive, time: F64) {
  for i, pearl in reef.pearls {
    if not camera.sees(pearl.x, 100.0) { continue }
    match dive.fates.get(i) {
      some(:caught) => {}
      some(:missed) => disc(pen, pearl, pearl_radius, "#ffffff44")
      none => paint_pearl(pen, pearl, time)
    }
  }
}

fn paint_pearl(pen: Pen, center: Vector, time: F64) {
  glow(pen, center, 72.0 + 8.0 * (time * 2.2).sin(), "#fff3fb", 0.6)
  for i in 0..4 {
    ray = Vector.at_angle(time * 0.4 + tau * F64(i) / 4.0)
    trace_line(pen, [
      center + ray * 18.0,
      center + ray * (27.0 + 4.0 * (time * 3.0 + F64(i)).sin()),
    ])
    stroke(pen, "#ffffffbb", 2.0)
  }

  disc(pen, center, pearl_radius + 1.5, "#b98fc9")
  disc(pen, center - Vector { x: 0.8, y: 1.0 }, pearl_radius - 0.5, "#f8e6f2")
  disc(pen, center - Vector { x: 2.2, y: 2.6 }, pearl_radius * 0.58, "#ffffff")
}

// Points from the right edge to the next pearl, while that's out of sight.
pub fn paint_marker(pen: Pen, camera: Camera, reef: Reef, dive: Dive) {
  spec next = reef.pearls.get(dive.fates.size)
  spec edge = camera.corner.x + camera.size.x
  claim paint_arrow called == (next is some(pearl) and pearl.x > edge)
  claim before paint_arrow(_, at, _) {
    next is some(pearl) and identical(at, Vector { x: edge, y: pearl.y })
  }

  pearl = dive.next_pearl(reef) else return
  if pearl.x > camera.right() {
    paint_arrow(pen, Vector { ..pearl, x: camera.right() }, 1.0 / camera.scale)
  }
}

// Two chevrons, with nothing round or glowing about them. They're the same size on every screen.
fn paint_arrow(pen: Pen, edge: Vector, pixel: F64) {
  for back in [5.0, 13.0] {
    tip = edge - Vector { x: back } * pixel
    trace_line(pen, [
      tip + Vector { x: -7.0, y: -9.0 } * pixel,
      tip,
      tip + Vector { x: -7.0, y: 9.0 } * pixel,
    ])
    stroke(pen, "#10202c", 6.0 * pixel)
    stroke(pen, "#f0cfe8", 3.5 * pixel)
  }
}

pub fn paint_vents(pen: Pen, camera: Camera, reef: Reef, time: F64) {
  for vent in reef.vents {
    if camera.sees(vent.x, vent_radius) { paint_vent(pen, vent, reef.floor.depth_at(vent.x), time) }
  }
}

// Arrowheads ride the current, so its direction doesn't have to be told by its color.
fn paint_vent(pen: Pen, vent: Vent, floor: F64, time: F64) {
  color = if vent.speed < 0.0 { "#ffa05c" } else { "#9fe0ff" }
  haze = pen.create_linear_gradient(vent.x - vent_radius, 0, vent.x + vent_radius, 0)
  for (at, opacity) in [(0.0, 0.0), (0.5, 0.17), (1.0, 0.0)] {
    haze.add_color_stop(at, faded(color, opacity))
  }

  pen.fill_style = haze
  pen.fill_rect(vent.x - vent_radius, 0, 2.0 * vent_radius, floor + 120.0)
  glow(pen, Vector { x: vent.x, y: floor }, 150.0, color, 0.7)

  for index in 0..34 {
    speck = Slot { index, x: vent.x }
    offset = 1.6 * speck.chance(1) - 0.8
    y = (speck.chance(2) * floor + time * 2.0 * vent.speed * (1.0 - offset * offset)).floor_mod(
      floor
    )
    tip = Vector { x: vent.x + offset * vent_radius, y }
    tail = -7.0 * vent.speed.sign()
    trace_line(pen, [tip + Vector { x: -6.0, y: tail }, tip, tip + Vector { x: 6.0, y: tail }])
    stroke(pen, faded(color, 0.5 * min(y / 80.0, 1.0)), 2.2)
  }
}

// The finish is a buoy's line, with pennants along it.
pub fn paint_finish(pen: Pen, camera: Camera, reef: Reef, time: F64) {
  if not camera.sees(reef.finish, 80.0) { return }

  (top, floor) = (Vector { x: reef.finish }, reef.floor.depth_at(reef.finish))
  for i in 0..(floor / 52.0).to_int_clamped(0, 40) {
    hoist = top + Vector { y: 34.0 + 52.0 * F64(i) }
    fly = Vector { x: 38.0, y: 15.0 + 5.0 * (time * 2.5 + F64(i)).sin() }
    trace_shape(pen, [hoist, hoist + fly, hoist + Vector { y: 30.0 }])
    fill(pen, if i % 2 == 0 { "#fbf3df" } else { "#d8453e" })
  }

  trace_line(pen, [top, top + Vector { y: floor + 10.0 }])
  stroke(pen, brass, 3.0)
  trace_circle(pen, top + Vector { y: 3.0 * (time * 1.3).sin() - 4.0 }, 20.0)
  fill(pen, "#d8453e")
  stroke(pen, dark_brass, 3.0)
}
