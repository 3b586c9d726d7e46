// What a forecast comes to, in words.
import ./body { sinking_speed }
import ./dive { Dive }
import ./forecast { Course, Forecast }
import ./reef { Reef }
import ./shell { Shell, ticks_per_beat }
import ./vector { Vector }

pub type Advice =
  | on_course
  | press_now
  | close_in
  | wait_for(chamber: Int)
  | rock_ahead
  | no_way
  | hold
  | all_done

// A press that doesn't catch the pearl is worth making only if it gets this much closer.
const least_gain = 45.0

// A press is worth making to leave the surface only if it sinks the shell this much faster.
const least_sinking = 8.0

pub fn advise(dive: Dive, reef: Reef, forecast: Forecast) -> Advice {
  // Neither a press nor a rest is said to catch the pearl unless its own course does.
  claim if result == :press_now { forecast.pressed.catches_pearl() }
  claim if result == :on_course { forecast.unpressed.catches_pearl() }

  // A player who is about to catch a pearl is never told to do anything else.
  claim if forecast.unpressed.catches_pearl() { result is :on_course | :all_done }
  claim (result == :all_done) == (dive.next_pearl(reef) is none)

  // Nobody is told to hold steady once the dotted line has reached the pearl, or if it meets rock.
  claim if result == :hold and dive.next_pearl(reef) is some(next) {
    forecast.unpressed.scrape_at is none
      and every point in forecast.unpressed.points { not (point.x >= next.x) }
  }

  // It gives up only on a pearl that the line has reached, and a warning of rock comes first.
  claim if result == :no_way {
    forecast.unpressed.scrape_at is none
      and dive.next_pearl(reef) is some(next)
      and any point in forecast.unpressed.points { point.x >= next.x }
  }

  pearl = dive.next_pearl(reef) else return :all_done
  if forecast.unpressed.catches_pearl() { return :on_course }
  if forecast.is_time_to_press() { return :press_now }
  if forecast.next_chance() is some(branch) { return :wait_for(branch.chamber) }
  if way_to_close_in(forecast, pearl) is some(advice) { return advice }
  if forecast.unpressed.scrape_at is not none { return :rock_ahead }
  if way_down(dive, reef, forecast.unpressed, pearl) is some(advice) { return advice }
  if passing(forecast.unpressed, pearl) is none { :hold } else { :no_way }
}

// No one press catches the pearl, so this looks for the first that does about as well as any.
fn way_to_close_in(forecast: Forecast, pearl: Vector) -> Advice? {
  now = miss(forecast.pressed, pearl)
  best = min(now, forecast.later.map(branch => miss(branch.course, pearl)).min() else now)
  good_enough = min(best + least_gain, miss(forecast.unpressed, pearl) - least_gain)
  if now <= good_enough { return :close_in }

  // A branch that starts past the pearl can be nearer its depth, but not because of its press.
  branch = try forecast.later.first_where(branch => {
    branch.course.points[0].x < pearl.x and miss(branch.course, pearl) <= good_enough
  })

  :wait_for(branch.chamber)
}

// A shell may be so light that no one press takes it off the surface. So if its course ends there,
// this swims a copy that makes every press that sinks it faster, and names the first of them if the
// copy passes the pearl much deeper.
fn way_down(dive: Dive, reef: Reef, unpressed: Course, pearl: Vector) -> Advice? {
  end = unpressed.points[unpressed.points.size - 1]
  depth = (passing(unpressed, pearl) else end).y
  if end.y > dive.radius() or depth > pearl.y { return none }

  var trial = copy dive, first: Advice? = none
  while trial.body.position.x < pearl.x {
    is_now = trial.ticks == dive.ticks
    if (is_now or trial.shell.dwell == ticks_per_beat / 2) and is_worth_sinking(trial.shell) {
      chamber = trial.shell.number_of(trial.shell.valve)
      if first is none {
        first = if is_now { Advice.close_in } else { :wait_for(chamber) }
      }

      trial.press()
    }

    trial.advance(reef)
  }

  if trial.body.position.y >= depth + least_gain { first } else { none }
}

fn is_worth_sinking(shell: Shell) -> Bool {
  var after = copy shell
  after.press()
  sinking_speed(after.load()) >= sinking_speed(shell.load()) + least_sinking
}

// Where a course draws level with a pearl, unless it ends short.
fn passing(course: Course, pearl: Vector) -> Vector? {
  course.points.first_where(point => point.x >= pearl.x)
}

// How far above or below a pearl a course passes. One that ends short is carried on in a line.
fn miss(course: Course, pearl: Vector) -> F64 {
  if passing(course, pearl) is some(point) { return (point.y - pearl.y).abs() }

  points = course.points
  (middle, last) = (points[points.size / 2], points[points.size - 1])
  slope = (last.y - middle.y) / (last.x - middle.x + 1.0)
  (last.y + slope * (pearl.x - last.x) - pearl.y).abs()
}

// Whether it's to press on this tick, either to catch the pearl or to get closer.
pub fn Advice.urges_press(self) -> Bool { self is :press_now | :close_in }

pub fn Advice.words(self) -> Text {
  match self {
    :on_course => "On course for the pearl. Leave the valve alone."
    :press_now => "Press now!"
    :close_in => "Press now, to get closer!"
    :wait_for(chamber) => "Wait for the valve to reach chamber {chamber}…"
    :rock_ahead => "Rock ahead!"
    :no_way => "No way to the pearl is in sight."
    :hold => "Hold steady, and let the valve come round."
    :all_done => "On to the finish."
  }
}
