// The page's state, and everything that changes it.
import ./rules/chart { Chart }
import ./rules/session { Session }
import ./scenery { Scenery }

// A frame that takes longer than this slows the game, and doesn't skip a chamber.
const longest_frame = 0.1

pub var session = Session(Frozen.of(Chart.survey(:lagoon, 1)), :player)
pub var scenery = Scenery(@session)

pub fn press() { _ = @session.press() }

task run_clock {
  var last_frame = await Window.next_frame()
  loop {
    now = await Window.next_frame()
    run_frame(min((now - last_frame) / 1000.0, longest_frame))
    last_frame = now
  }
}

fn run_frame(seconds: F64) {
  for event in @session.run(seconds) { @scenery.notice(event) }
  @scenery.run(seconds, @session)
}
