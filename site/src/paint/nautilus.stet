// The shell, cut open to show its chambers. The sea and the dial both show this picture.
import browser
import math { pi, tau }
import ../rules/body { jet_ticks, ticks_per_pulse }
import ../rules/dive { Dive }
import ../rules/shell { Shell, fewest_chambers, ticks_per_beat }
import ../rules/spiral { chambers_per_whorl, mouth, outline, pole, rail, spot }
import ../rules/vector { Vector }
import ./creature { brass, bright_brass, dark_brass, paint_creature, paint_gear }
import ./strokes { Pen, disc, fill, label, shade_down, stroke, trace_circle, trace_line }
import ./strokes { trace_shape, valve_color }

const air = "#fbf3df"
const water = "#1668c4"
const ring_spokes = 12

// On the dial, the valve runs close to the inner wall and leaves the rest of a chamber to its
// number.
const dial_rail = 0.15

// How to show a shell, beyond what the dive says.
pub data Pose {
  time: F64,
  // How much of the newest chamber has yet to slide out of the body, from 1 down to 0.
  newness: F64 = 0.0,
  // The number of a chamber that's worth pressing.
  favored: Int? = none,
  // The dial's shell is numbered, and is seen through a lens.
  is_on_dial: Bool = false,
}

// Swells the middle of a shell. At a strength of 1, every whorl would look as broad as the next.
// The chambers keep their directions and their order of size.
data Lens { strength: F64 }

// The dial's lens gets stronger as the shell grows, so that the smallest chamber stays readable.
fn Lens.new(shell: Shell, pose: Pose) -> Lens {
  growth = F64(shell.fills.size - fewest_chambers) - pose.newness
  Lens { strength: if pose.is_on_dial { 0.1 * growth } else { 0.0 } }
}

fn Lens.show(self, point: Vector) -> Vector {
  if @strength == 0.0 { return point }
  distance = (point - pole).length()
  evened = max(1.0 + 0.31 * distance.ln(), distance)
  point + (point - pole) * (@strength * (evened / distance - 1.0))
}

fn Lens.spot(self, along: F64, across: F64) -> Vector { @show(spot(along, across)) }

fn Lens.outline(self, from: F64, to: F64) -> List<Vector> {
  outline(from, to).map(corner => @show(corner))
}

// How wide the whorl looks here.
fn Lens.breadth(self, along: F64) -> F64 { (@spot(along, 1.0) - @spot(along, 0.0)).length() }

pub fn paint_nautilus(pen: Pen, dive: Dive, center: Vector, radius: F64, pose: Pose) {
  pen.save()
  pen.translate(center.x, center.y)
  pen.rotate(dive.body.tilt)
  pen.scale(radius, radius)

  stroke_share = F64(dive.ticks % ticks_per_pulse) / F64(2 * jet_ticks)
  paint_creature(pen, pose.time, (pi * min(stroke_share, 1.0)).sin())
  lens = Lens(dive.shell, pose)
  paint_hub(pen, dive, pose, lens)
  paint_chambers(pen, dive.shell, pose, lens)
  paint_body(pen, dive.ticks, lens)
  paint_valve(pen, dive.shell, pose, lens)
  if pose.is_on_dial { paint_numbers(pen, dive, pose, lens) }
  pen.restore()
}

// The circle that pearls and rock meet, as a wheel that the shell is mounted in. Its spokes lie
// behind the shell, and show in the gap that the spiral leaves.
pub fn paint_ring(pen: Pen, center: Vector, radius: F64, tilt: F64, boldness: F64) {
  for i in 0..ring_spokes {
    spoke = Vector.at_angle(tilt + tau * F64(i) / F64(ring_spokes))
    trace_line(pen, [center, center + spoke * radius])
    stroke(pen, dark_brass, 2.6)
    stroke(pen, brass, 1.3)
  }

  trace_circle(pen, center, radius)
  stroke(pen, dark_brass, 3.8 * boldness)
  stroke(pen, bright_brass, 2.3 * boldness)
}

// The clockwork fills whatever the chambers haven't yet taken of the spiral's middle.
fn paint_hub(pen: Pen, dive: Dive, pose: Pose, lens: Lens) {
  from = F64(dive.shell.fills.size) - pose.newness
  trace_shape(
    pen,
    List.filled_by(25, i => lens.spot(from - 1.0 + F64(i) * chambers_per_whorl / 22.0, 1.0)),
  )
  fill(pen, dark_brass)

  room = (lens.spot(from + 3.0, 1.0) - pole).length()
  turn = escapement(dive.ticks)
  side = pole + (lens.spot(from + 0.9, 1.0) - pole) * 0.66
  paint_gear(pen, side, room * 0.46, 7, -turn * 0.9, "#c9773c")
  paint_gear(pen, pole, room * 0.74, 11, turn * 0.57, brass)
}

// Counts the beats, with a quick step at the start of each one and then a rest.
fn escapement(ticks: Int) -> F64 {
  F64(ticks / ticks_per_beat) + min(F64(ticks % ticks_per_beat) / 6.0, 1.0)
}

fn trace_chamber(pen: Pen, place: Int, pose: Pose, lens: Lens) {
  from = F64(place) - pose.newness
  trace_shape(pen, lens.outline(from, from + 1.0))
}

// Lines get finer toward the middle, or they'd hide the small chambers.
fn fineness(place: Int) -> F64 { 1.0 / (1.0 + 0.13 * F64(place)) }

fn paint_chambers(pen: Pen, shell: Shell, pose: Pose, lens: Lens) {
  for place, chamber in reverse shell.fills {
    trace_chamber(pen, place, pose, lens)
    fill(pen, if chamber == :full { water } else { air })

    // A broad stroke inside the edge rounds the chamber off.
    pen.save()
    pen.clip()
    stroke(pen, if chamber == :full { "#0a3d8c88" } else { "#d9b98066" }, 0.19 * fineness(place))
    pen.restore()

    stroke(pen, dark_brass, 0.075 * fineness(place))
    stroke(pen, brass, 0.042 * fineness(place))
  }
}

// The living chamber is plated in copper, with a nautilus's stripes.
fn paint_body(pen: Pen, ticks: Int, lens: Lens) {
  trace_shape(pen, lens.outline(mouth, 0.0))
  shade_down(pen, 0.0, 1.0, ["#fbe3a8", "#e0a553", "#a9622a"])
  pen.fill()

  for i in 0..5 {
    along = mouth + 0.16 + 0.37 * F64(i)
    tip = 0.42 + 0.14 * F64(i % 2)
    edge = List.filled_by(5, step => tip + (1.0 - tip) * F64(step) / 4.0)
    far_side = edge.map(across => lens.spot(along + 0.36 * (across - tip), across))
    trace_shape(pen, edge.reversed().map(across => lens.spot(along, across)) + far_side)
    fill(pen, "#a8431f")
  }

  paint_gear(pen, lens.spot(-1.15, 0.22), 0.15, 9, -escapement(ticks) * 0.7, "#4fb3a0")
  trace_shape(pen, lens.outline(mouth, 0.0))
  stroke(pen, dark_brass, 0.085)
  stroke(pen, brass, 0.05)
  for i in 0..9 {
    disc(pen, lens.spot(mouth + 0.25 * F64(i), 1.0), 0.016, dark_brass)
  }
}

fn paint_valve(pen: Pen, shell: Shell, pose: Pose, lens: Lens) {
  valve_rail = if pose.is_on_dial { dial_rail } else { rail }
  steps = shell.fills.size * 4
  trace_line(
    pen,
    List.filled_by(steps + 1, i => lens.spot(max(F64(i) / 4.0 - pose.newness, 0.0), valve_rail)),
  )
  stroke(pen, "#b98232", 0.014)

  if pose.favored is some(number) {
    place = shell.fills.size - number
    trace_chamber(pen, place, pose, lens)
    stroke(pen, "#ffd21f", (0.085 + 0.02 * (pose.time * 9.0).sin()) * fineness(place))
  }

  trace_chamber(pen, shell.valve, pose, lens)
  stroke(pen, valve_color, 0.075 * fineness(shell.valve))

  (center, size) = valve_place(shell, pose, lens)
  disc(pen, center, size * 1.2, dark_brass)
  disc(pen, center, size, valve_color)
  trace_circle(pen, center, size * 0.45)
  stroke(pen, bright_brass, size * 0.25)
}

// The valve keeps clear of the walls, so there's never a doubt about which chamber it's in.
fn valve_place(shell: Shell, pose: Pose, lens: Lens) -> (Vector, F64) {
  share = 0.2 + 0.6 * F64(shell.dwell) / F64(ticks_per_beat)
  along = F64(shell.valve) + share - pose.newness
  if pose.is_on_dial {
    return (lens.spot(along, dial_rail), 0.13 * lens.breadth(along))
  }

  (lens.spot(along, rail), 0.105 * fineness(shell.valve))
}

fn paint_numbers(pen: Pen, dive: Dive, pose: Pose, lens: Lens) {
  // Each chamber is labeled once, in its middle, counting from 1 at the smallest.
  claim label.calls.size == dive.shell.fills.size
  claim before label(_, text, at, _, _, _) {
    place = label.calls.size
    text == "{dive.shell.fills.size - place}"
      and identical(at, lens.spot(F64(place) + 0.5 - pose.newness, 0.55))
  }

  for place, chamber in dive.shell.fills {
    center = lens.spot(F64(place) + 0.5 - pose.newness, 0.55)
    height = number_height(center)
    color = if chamber == :full { "#ffffff" } else { dark_brass }
    label(pen, "{dive.shell.number_of(place)}", center, height, color, angle: -dive.body.tilt)
  }
}

// On a laptop's dial, even the smallest is 13 pixels.
fn number_height(center: Vector) -> F64 { 0.085 + 0.085 * (center - pole).length() }
