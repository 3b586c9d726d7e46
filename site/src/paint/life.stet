// Corals, weeds and fish. They're all behind the shell, and it can't touch them.
import browser
import math { pi, tau }
import ../rules/reef { Reef }
import ../rules/vector { Vector }
import ../rules/waters { Waters }
import ./camera { Camera, Slot }
import ./colors { Colors }
import ./strokes { Pen, disc, faded, fill, glow, stroke, trace_curve, trace_line, trace_shape }

pub fn paint_kelp(pen: Pen, camera: Camera, reef: Reef, waters: Waters, colors: Colors, time: F64) {
  (share, tallest) = if waters == :kelp { (0.75, 15.0) } else { (0.2, 5.0) }
  for slot in camera.slots(64.0, 80.0) {
    if slot.chance(11) > share { continue }
    root = Vector { x: slot.x, y: reef.floor.depth_at(slot.x) + 14.0 }
    leaves = (3.0 + tallest * slot.chance(12)).to_int_clamped(1, 30)
    color = faded(colors.weed, 0.16 + 0.24 * slot.chance(13))
    paint_stalk(pen, root, leaves, time * 0.8 + tau * slot.chance(14), color)
  }
}

fn paint_stalk(pen: Pen, root: Vector, leaves: Int, phase: F64, color: Str) {
  joints = List
    .filled_by(leaves + 1, i => {
      root + Vector { x: 2.2 * F64(i) * (phase - F64(i) * 0.45).sin(), y: -28.0 * F64(i) }
    })
    .filter(joint => joint.y > 50.0)
  trace_curve(pen, joints)
  stroke(pen, color, 3.0)

  pen.begin_path()
  for i, joint in joints {
    side = if i % 2 == 0 { 1.0 } else { -1.0 }
    angle = -pi / 2.0 + side * 0.7 + 0.25 * (phase - F64(i) * 0.45).cos()
    center = joint + Vector.at_angle(angle) * 22.0
    pen.move_to(joint.x, joint.y)
    pen.ellipse(center.x, center.y, 22.0, 6.5, angle, -pi, pi)
  }

  fill(pen, color)
}

pub fn paint_corals(pen: Pen, camera: Camera, reef: Reef, colors: Colors, time: F64) {
  for slot in camera.slots(30.0, 70.0) {
    // Corals grow in clumps, with bare rock between.
    richness = 0.62 + 0.38 * (slot.x * 0.011).sin()
    if slot.chance(1) > richness { continue }
    floor = Vector { x: slot.x, y: reef.floor.depth_at(slot.x) + 9.0 }
    paint_coral(pen, slot, floor, 0.6 + 0.6 * slot.chance(2), colors, time)

    roof = Vector { x: slot.x, y: reef.roof.depth_at(slot.x) - 9.0 }
    if roof.y > 0.0 and slot.chance(3) < 0.6 {
      paint_coral(pen, slot, roof, -0.45 - 0.4 * slot.chance(4), colors, time)
    }
  }
}

// A coral of a negative size hangs upside down.
fn paint_coral(pen: Pen, slot: Slot, root: Vector, size: F64, colors: Colors, time: F64) {
  color = colors.corals[(slot.chance(5) * 4.0).to_int_clamped(0, colors.corals.size - 1)]
  sway = (time * 1.1 + tau * slot.chance(6)).sin()
  pen.save()
  pen.translate(root.x, root.y)
  pen.rotate(0.5 * (slot.chance(7) - 0.5))
  pen.scale(size, size)
  if colors.daylight < 0.5 {
    glow(pen, Vector { y: -26.0 }, 75.0, color, 0.2 + 0.07 * sway)
  }

  match (slot.chance(8) * 6.0).to_int_clamped(0, 5) {
    0 | 1 => paint_staghorn(pen, slot, color)
    2 => paint_fan(pen, color, sway)
    3 => paint_tubes(pen, slot, color, colors)
    4 => paint_brain(pen, color, colors)
    else => paint_anemone(pen, color, time + tau * slot.chance(6))
  }

  pen.restore()
}

fn paint_staghorn(pen: Pen, slot: Slot, color: Str) {
  var tips: List<(Vector, F64)> = [(Vector {}, -pi / 2.0)]
  for level in 0..4 {
    var next = List<(Vector, F64)>()
    pen.begin_path()
    for i, (from, angle) in tips {
      to = from + Vector.at_angle(angle) * (13.0 + 10.0 * slot.chance(20 + level * 8 + i))
      pen.move_to(from.x, from.y)
      pen.line_to(to.x, to.y)
      next.extend([(to, angle - 0.62 + 0.1 * F64(level)), (to, angle + 0.55 - 0.1 * F64(level))])
    }

    stroke(pen, color, 8.5 - 1.5 * F64(level))
    tips = next
  }
}

fn paint_fan(pen: Pen, color: Str, sway: F64) {
  rim = List.filled_by(11, i => {
    turn = F64(i - 5) * 0.17
    Vector.at_angle(turn - pi / 2.0 + 0.07 * sway) * (66.0 - 22.0 * turn * turn + 4.0 * F64(i % 2))
  })

  trace_shape(pen, rim + [Vector { y: -8.0 }])
  fill(pen, faded(color, 0.4))

  pen.begin_path()
  for tip in rim {
    pen.move_to(0, 0)
    pen.quadratic_curve_to(0, -20, tip.x, tip.y)
  }

  stroke(pen, color, 1.8)
}

fn paint_tubes(pen: Pen, slot: Slot, color: Str, colors: Colors) {
  for i in [-1, 1, 0] {
    top = Vector { x: 15.0 * F64(i), y: -26.0 - 26.0 * slot.chance(30 + i) }
    trace_line(pen, [Vector { x: 6.0 * F64(i) }, top])
    stroke(pen, color, 12.0)
    if i != 0 { stroke(pen, faded(colors.bedrock, 0.25), 12.0) }
    disc(pen, top, 3.6, faded(colors.bedrock, 0.65))
  }
}

fn paint_brain(pen: Pen, color: Str, colors: Colors) {
  disc(pen, Vector { y: -2.0 }, 28.0, color)
  for radius in [8.0, 15.0, 22.0] {
    trace_curve(pen, List.filled_by(15, i => {
      Vector.at_angle(0.6 - F64(i) * 0.31) * (radius + 4.0 * F64(i % 2))
    }))

    stroke(pen, faded(colors.bedrock, 0.3), 2.2)
  }
}

fn paint_anemone(pen: Pen, color: Str, phase: F64) {
  tips = List.filled_by(9, i => {
    Vector.at_angle(F64(i - 4) * 0.24 - pi / 2.0 + 0.16 * (phase * 1.6 + F64(i) * 0.6).sin()) * 44.0
  })

  pen.begin_path()
  for i, tip in tips {
    pen.move_to(F64(i - 4) * 2.0, 0)
    pen.quadratic_curve_to(F64(i - 4) * 3.0, -26, tip.x, tip.y)
  }

  stroke(pen, faded(color, 0.85), 3.6)
  for tip in tips { disc(pen, tip, 2.6, "#ffffffbb") }
}

// Far-off schools, swimming the other way.
pub fn paint_fish(pen: Pen, camera: Camera, colors: Colors, time: F64) {
  swum = Vector { x: time * 34.0 }
  for school in Camera { ..camera, corner: camera.corner + swum }.slots(620.0, 260.0, pace: 0.6) {
    center = Vector { x: school.x, y: 110.0 + 420.0 * school.chance(1) } - swum
    pen.begin_path()
    for i in 0..(5.0 + 12.0 * school.chance(2)).to_int_clamped(1, 20) {
      wobble = 7.0 * (time * 0.9 + F64(i)).sin()
      place = Vector { x: 210.0 * school.chance(10 + i), y: 80.0 * school.chance(40 + i) + wobble }
      trace_fish(pen, center + place, 2.0 * (time * 7.0 + F64(i)).sin())
    }

    fill(pen, faded(if colors.daylight < 0.5 { colors.crust } else { colors.bedrock }, 0.25))
  }
}

fn trace_fish(pen: Pen, nose: Vector, flick: F64) {
  pen.move_to(nose.x, nose.y)
  pen.quadratic_curve_to(nose.x + 8.0, nose.y - 9.0, nose.x + 24.0, nose.y + 4.0 + flick)
  pen.line_to(nose.x + 24.0, nose.y - 4.0 + flick)
  pen.quadratic_curve_to(nose.x + 8.0, nose.y + 9.0, nose.x, nose.y)
}
