// How the nautilus moves through water. Time goes in whole ticks, so the same presses on the same
// ticks always give the same dive.
import ./shell { Load, Shell, lift_is_air_less_water, more_water_gives_less_lift, pressed }
import ./shell { ticks_per_beat }
import ./vector { Vector }

pub const ticks_per_second = 60
pub const ticks_per_pulse = 3 * ticks_per_beat
pub const jet_ticks = 24

const tick = 1.0 / F64(ticks_per_second)
const drag = 1.2
const full_lift = 92.0
const thrust = 320.0

// The shell swings to the angle that it hangs at like a damped pendulum.
const swing_stiffness = 9.0
const swing_damping = 4.2

pub data Body { position: Vector, velocity: Vector = Vector {}, tilt: F64 = 0.0, spin: F64 = 0.0 }

pub fn is_jetting(ticks: Int) -> Bool { ticks % ticks_per_pulse < jet_ticks }

// Moves on by one tick. The jet is fixed to the shell, so it pushes whichever way the bow points.
pub fn Body.swim(edit self, load: Load, is_pushed: Bool, current: F64) {
  @spin += (swing_stiffness * (load.tilt() - @tilt) - swing_damping * @spin) * tick
  @tilt += @spin * tick

  var force = Vector { y: -full_lift * load.lift() } + (Vector { y: current } - @velocity) * drag
  if is_pushed { force += Vector.at_angle(@tilt) * thrust }
  @velocity += force * tick
  @position += @velocity * tick
}

// How fast a body with this load comes to sink in still water, on average over a pulse. It's
// negative for one that rises.
pub fn sinking_speed(load: Load) -> F64 {
  jet = thrust * F64(jet_ticks) / F64(ticks_per_pulse)
  (jet * load.tilt().sin() - full_lift * load.lift()) / drag
}

// Stops the body at a depth that it can't pass. It slides on, so it's never stuck.
pub fn Body.stop_at(edit self, depth: F64) {
  is_moving_in = (@position.y - depth) * @velocity.y > 0.0
  if is_moving_in { @velocity.y = 0.0 }
  @position.y = depth
}

// The body as it is one tick later.
pub spec fn swum(body: Body, load: Load, is_pushed: Bool, current: F64) -> Body {
  var after = body
  after.swim(load, is_pushed, current)
  after
}

// With the jet at rest, a shell that has just had a chamber flooded sinks faster than it would
// have, and one that has had a chamber drained rises faster. The limits are far beyond any dive's
// speeds.
pub proof fn more_water_sinks_faster(body: Body, shell: Shell, current: F64) {
  require body.velocity.y.abs() <= 1e6, current.abs() <= 1e6

  unpressed_speed = swum(body, shell.load(), false, current).velocity.y
  pressed_speed = swum(body, pressed(shell).load(), false, current).velocity.y
  claim if shell.fills[shell.valve] == :empty {
    pressed_speed > unpressed_speed
  } else {
    pressed_speed < unpressed_speed
  }

  more_water_gives_less_lift(shell)

  // Both lifts are small, so rounding can't hide the gap between them.
  lift_is_air_less_water(shell)
  lift_is_air_less_water(pressed(shell))
}

// A shell that isn't swinging starts to turn toward the tilt that its load gives it.
pub proof fn swings_toward_its_tilt(body: Body, load: Load, is_pushed: Bool, current: F64) {
  require body.spin == 0.0, body.tilt.abs() <= 4.0, load.tilt().abs() <= 4.0

  after = swum(body, load, is_pushed, current)
  claim if load.tilt() - body.tilt >= 1e-6 { body.tilt < after.tilt < load.tilt() }
  claim if body.tilt - load.tilt() >= 1e-6 { body.tilt > after.tilt > load.tilt() }
}
