// How the nautilus moves through water. Time goes in whole ticks, so the same presses on the same
// ticks always give the same dive.
import ./shell { Load, ticks_per_beat }
import ./vector { Vector }

pub const ticks_per_second = 60
pub const ticks_per_pulse = 3 * ticks_per_beat
pub const jet_ticks = 24

const tick = 1.0 / F64(ticks_per_second)
const drag = 1.2
const full_lift = 92.0
const thrust = 320.0

// The shell swings to the angle that it hangs at like a damped pendulum.
const swing_stiffness = 9.0
const swing_damping = 4.2

pub data Body { position: Vector, velocity: Vector = Vector {}, tilt: F64 = 0.0, spin: F64 = 0.0 }

pub fn is_jetting(ticks: Int) -> Bool { ticks % ticks_per_pulse < jet_ticks }

// Moves on by one tick. The jet is fixed to the shell, so it pushes whichever way the bow points.
pub fn Body.swim(edit self, load: Load, is_pushed: Bool, current: F64) {
  @spin += (swing_stiffness * (load.tilt() - @tilt) - swing_damping * @spin) * tick
  @tilt += @spin * tick

  var force = Vector { y: -full_lift * load.lift() } + (Vector { y: current } - @velocity) * drag
  if is_pushed { force += Vector.at_angle(@tilt) * thrust }
  @velocity += force * tick
  @position += @velocity * tick
}

// Stops the body at a depth that it can't pass. It slides on, so it's never stuck.
pub fn Body.stop_at(edit self, depth: F64) {
  is_moving_in = (@position.y - depth) * @velocity.y > 0.0
  if is_moving_in { @velocity.y = 0.0 }
  @position.y = depth
}
