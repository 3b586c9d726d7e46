// The page's state, and everything that changes it.
import ./paint/nautilus { Pose }
import ./rules/advice { advise }
import ./rules/chart { Chart }
import ./rules/forecast { Forecast }
import ./rules/session { Session }
import ./scenery { Scenery }

// A frame that takes longer than this slows the game, and doesn't skip a chamber.
const longest_frame = 0.1

// In the first reef, time slows to this pace while a press would catch the pearl.
const coached_pace = 0.3

pub var session = Session(Frozen.of(Chart.survey(:lagoon, 1)), :player)
pub var scenery = Scenery(@session)

pub live forecast = Forecast(@session.dive, @session.chart.reef(), @session.chart.waters.sight)
pub live advice = advise(@session.dive, @session.chart.reef(), @forecast)

pub fn pose() -> Pose {
  favored = match @advice {
    :wait_for(chamber) => some(chamber)
    :press_now => some(@session.dive.shell.number_of(@session.dive.shell.valve))
    else => none
  }

  Pose { time: @scenery.time, newness: @scenery.newness, favored }
}

pub fn press() {
  event = @session.press() else return
  @scenery.notice(event, @session)
}

task run_clock {
  var last_frame = await Window.next_frame()
  loop {
    now = await Window.next_frame()
    run_frame(min((now - last_frame) / 1000.0, longest_frame))
    last_frame = now
  }
}

fn run_frame(real_seconds: F64) {
  is_coached = @session.chart.waters == :lagoon and @advice == :press_now
  seconds = if is_coached { real_seconds * coached_pace } else { real_seconds }
  for event in @session.run(seconds) { @scenery.notice(event, @session) }
  @scenery.run(seconds, @session)
}
