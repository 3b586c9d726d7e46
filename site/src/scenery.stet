// What moves on the screen but has no say in a dive.
import ./rules/session { Event, Session }
import ./rules/vector { Vector }

const growing_seconds = 0.45

pub type Scenery {
  pub readonly time: F64 = 0.0,
  // The point that the camera follows. It lags, so that the jet's pulses don't shake the screen.
  pub readonly focus: Vector,
  // How much of the newest chamber has yet to slide into view.
  pub readonly newness: F64 = 0.0,
}

pub fn Scenery.new(session: Session) -> Scenery { Scenery { focus: point_of_interest(session) } }

pub fn Scenery.run(edit self, seconds: F64, session: Session) {
  @time += seconds
  @focus += (point_of_interest(session) - @focus) * min(seconds * 1.6, 1.0)
  @newness = max(@newness - seconds / growing_seconds, 0.0)
}

pub fn Scenery.notice(edit self, event: Event) {
  if event is :caught(_) { @newness = 1.0 }
}

// This is at a depth between the shell and its next pearl, and leads the shell by the camera's lag.
fn point_of_interest(session: Session) -> Vector {
  shell = session.position()
  pearl = session.dive.next_pearl(session.chart.reef()) else shell
  Vector { x: shell.x + 45.0, y: (shell.y + pearl.y) / 2.0 }
}
