// The page's state, and everything that changes it.
import ./rules/chart { Chart }
import ./rules/session { Session }

// A frame that takes longer than this slows the game, and doesn't skip a chamber.
const longest_frame = 0.1

pub var session = Session(Frozen.of(Chart.survey(:lagoon, 1)), :player)
pub var time = 0.0

pub fn press() { _ = @session.press() }

task run_clock {
  var last_frame = await Window.next_frame()
  loop {
    now = await Window.next_frame()
    seconds = min((now - last_frame) / 1000.0, longest_frame)
    last_frame = now
    @time += seconds
    _ = @session.run(seconds)
  }
}
