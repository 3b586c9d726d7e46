// What moves on the screen but has no say in a dive.
import math { tau }
import random { Rng }
import ./paint/creature { nozzle }
import ./rules/session { Event, Session }
import ./rules/spiral { chambers }
import ./rules/vector { Vector }

const growing_seconds = 0.45

// `rise` is how hard the water pushes one up, and `life` is in seconds.
pub table Stuff | rise: F64 | life: F64 {
  bubble        | 70.0      | 2.2
  spray         | 0.0       | 0.9
  glitter       | 10.0      | 1.3
  silt          | -14.0     | 1.6
}

pub data Speck { stuff: Stuff, position: Vector, velocity: Vector, size: F64, age: F64 = 0.0 }

pub type Scenery {
  pub readonly time: F64 = 0.0,
  // The point that the camera follows. It lags, so that the jet's pulses don't shake the screen.
  pub readonly focus: Vector,
  // How much of the newest chamber has yet to slide into view.
  pub readonly newness: F64 = 0.0,
  pub readonly specks: List<Speck> = [],
  rng: Rng = random.new(0),
}

pub fn Scenery.new(session: Session) -> Scenery { Scenery { focus: point_of_interest(session) } }

pub fn Scenery.run(edit self, seconds: F64, session: Session) {
  @time += seconds
  @focus += (point_of_interest(session) - @focus) * min(seconds * 1.6, 1.0)
  @newness = max(@newness - seconds / growing_seconds, 0.0)

  for edit speck in @specks {
    speck.age += seconds
    speck.velocity += (Vector { y: -speck.stuff.rise } - speck.velocity * 2.0) * seconds
    speck.position += speck.velocity * seconds
  }

  @specks.retain(speck => speck.age < speck.stuff.life and speck.position.y > 0.0)
}

// This is at a depth between the shell and its next pearl, and leads the shell by the camera's lag.
fn point_of_interest(session: Session) -> Vector {
  shell = session.position()
  pearl = session.dive.next_pearl(session.chart.reef()) else shell
  Vector { x: shell.x + 45.0, y: (shell.y + pearl.y) / 2.0 }
}

pub fn Scenery.notice(edit self, event: Event, session: Session) {
  (body, radius) = (session.dive.body, session.dive.radius())
  match event {
    :pulse => {
      stream = Vector.at_angle(body.tilt) * -230.0
      @scatter(:bubble, 14, body.position + nozzle.turned(body.tilt) * radius, 26.0, stream)
    }
    :pressed(fill) => {
      // Flooding a chamber drives out its air, and draining one drives out its water.
      chamber = chambers[session.dive.shell.valve]
      offset = Vector { x: F64(chamber.forward), y: F64(chamber.down) }.turned(body.tilt) / 1000.0
      stuff = if fill == :full { Stuff.bubble } else { :spray }
      @scatter(
        stuff,
        6 + chamber.volume / 14_000,
        body.position + offset * radius,
        70.0,
        offset * 220.0,
      )
    }
    :caught(pearl) => {
      @newness = 1.0
      @scatter(:glitter, 36, pearl, 260.0, Vector {})
    }
    :scraped => {
      floor = session.chart.reef().floor.depth_at(body.position.x)
      side = if floor - body.position.y < 2.0 * radius { 1.0 } else { -1.0 }
      @scatter(:silt, 18, body.position + Vector { y: side * radius }, 110.0, Vector {})
    }
    :beat | :missed => {}
  }
}

fn Scenery.scatter(edit self, stuff: Stuff, count: Int, from: Vector, spread: F64, stream: Vector) {
  for _ in 0..count {
    burst = Vector.at_angle(tau * @rng.float()) * (spread * @rng.float())
    velocity = burst + stream * @rng.float()
    @specks.push(Speck { stuff, position: from, velocity, size: 1.5 + 3.5 * @rng.float() })
  }
}
