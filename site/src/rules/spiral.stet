// The shape of the shell, which is a logarithmic spiral of even thickness. The page paints the
// outlines that are made here, and the physics weighs the same outlines.
//
// A distance `along` the spiral is counted in chambers from the outermost one inward. So the
// chamber in place 0 runs from 0 to 1, and the body lives in the part below 0.
import math { pi, tau }
import ./vector { Vector }

pub const most_chambers = 15
pub const chambers_per_whorl = 8.0
pub const mouth = -2.0

// How far across the whorl the valve's rail runs.
pub const rail = 0.36

const growth_per_whorl = 2.8
const first_wall_angle = 0.5
const wall_bulge = 0.38
const points_per_side = 16

// How large a chamber is and where its middle lies, measured from the middle of the whole shell.
// Lengths are in thousandths of the shell's radius, so that sums of them are exact.
pub data Chamber { volume: Int, forward: Int, down: Int }

// Every chamber that a shell can have, with the outermost first.
pub const chambers: List<Chamber> = List.filled_by(most_chambers, place => measure(place))

claim chambers.size == most_chambers
claim every chamber in chambers { 5_000 <= chamber.volume <= 300_000 }
claim every place in 1..most_chambers { chambers[place].volume < chambers[place - 1].volume }

// The middle of all the water that the shell displaces, seen from the spiral's pole. The nautilus
// hangs from this point.
const middle = balance_point(List.filled_by(65, i => from_pole(mouth + F64(i) / 8.0, 1.0)))

// The point that the spiral winds round.
pub const pole = Vector {} - middle

// A point of the shell, in radii from its middle. `across` runs from 0 on the whorl's inner edge to
// 1 on its outer edge.
pub fn spot(along: F64, across: F64) -> Vector { from_pole(along, across) - middle }

fn from_pole(along: F64, across: F64) -> Vector {
  // The walls between chambers bow inward, as a living nautilus's do.
  bowed = along + wall_bulge * (pi * across).sin()
  outer_edge = growth_per_whorl.pow(-bowed / chambers_per_whorl)
  inner_edge = outer_edge / growth_per_whorl
  angle = first_wall_angle - tau * bowed / chambers_per_whorl
  Vector.at_angle(angle) * (inner_edge + (outer_edge - inner_edge) * across)
}

// The edge of the part of the whorl that lies between two walls.
pub fn outline(from: F64, to: F64) -> List<Vector> {
  steps = List.filled_by(points_per_side, i => F64(i) / F64(points_per_side))
  length = to - from
  steps.map(step => spot(from + length * step, 1.0))
    + steps.map(step => spot(to, 1.0 - step))
    + steps.map(step => spot(to - length * step, 0.0))
    + steps.map(step => spot(from, step))
}

fn measure(place: Int) -> Chamber {
  corners = outline(F64(place), F64(place + 1)).map(corner => corner * 1000.0)
  center = balance_point(corners)
  Chamber { volume: whole(area(corners).abs()), forward: whole(center.x), down: whole(center.y) }
}

fn whole(number: F64) -> Int {
  number.round().to_int() else panic("a chamber has no finite size")
}

// The area of a polygon by the shoelace formula, which is negative if it winds anticlockwise.
fn area(corners: [Vector]) -> F64 {
  var total = 0.0
  for i, corner in corners { total += triangle(corner, corners[(i + 1) % corners.size]) }
  total
}

fn balance_point(corners: [Vector]) -> Vector {
  var moment = Vector {}
  for i, corner in corners {
    next = corners[(i + 1) % corners.size]
    moment += (corner + next) * (triangle(corner, next) / 3.0)
  }

  moment / area(corners)
}

// The signed area of the triangle that two corners make with the origin.
fn triangle(a: Vector, b: Vector) -> F64 { (a.x * b.y - b.x * a.y) / 2.0 }
