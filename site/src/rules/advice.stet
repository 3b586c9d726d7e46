// What a forecast comes to, in words.
import ./dive { Dive }
import ./forecast { Course, Forecast }
import ./reef { Reef }
import ./vector { Vector }

pub type Advice =
  | on_course
  | press_now
  | close_in
  | wait_for(chamber: Int)
  | rock_ahead
  | hold
  | all_done

// A press that doesn't catch the pearl is worth making only if it gets this much closer.
const least_gain = 45.0

pub fn advise(dive: Dive, reef: Reef, forecast: Forecast) -> Advice {
  // Neither a press nor a rest is said to catch the pearl unless its own course does.
  claim if result == :press_now { forecast.pressed.catches_pearl() }
  claim if result == :on_course { forecast.unpressed.catches_pearl() }

  // A player who is about to catch a pearl is never told to do anything else.
  claim if forecast.unpressed.catches_pearl() { result is :on_course | :all_done }

  // Nobody is told to hold steady once the dotted line has reached the pearl, or if it meets rock.
  claim if result == :hold and dive.next_pearl(reef) is some(next) {
    forecast.unpressed.scrape_at is none
      and every point in forecast.unpressed.points { not (point.x >= next.x) }
  }

  pearl = dive.next_pearl(reef) else return :all_done
  if forecast.unpressed.catches_pearl() { return :on_course }
  if forecast.is_time_to_press() { return :press_now }
  if forecast.next_chance() is some(branch) { return :wait_for(branch.chamber) }
  if way_to_close_in(forecast, pearl) is some(advice) { return advice }
  if forecast.unpressed.scrape_at is none { :hold } else { :rock_ahead }
}

// No one press catches the pearl, so this looks for the first that does about as well as any.
fn way_to_close_in(forecast: Forecast, pearl: Vector) -> Advice? {
  now = miss(forecast.pressed, pearl)
  best = min(now, forecast.later.map(branch => miss(branch.course, pearl)).min() else now)
  good_enough = min(best + least_gain, miss(forecast.unpressed, pearl) - least_gain)
  if now <= good_enough { return :close_in }
  branch = try forecast.later.first_where(branch => miss(branch.course, pearl) <= good_enough)
  :wait_for(branch.chamber)
}

// How far above or below a pearl a course passes. One that ends short is carried on in a line.
fn miss(course: Course, pearl: Vector) -> F64 {
  points = course.points
  if points.first_where(point => point.x >= pearl.x) is some(point) {
    return (point.y - pearl.y).abs()
  }

  (middle, last) = (points[points.size / 2], points[points.size - 1])
  slope = (last.y - middle.y) / (last.x - middle.x + 1.0)
  (last.y + slope * (pearl.x - last.x) - pearl.y).abs()
}

pub fn Advice.words(self) -> Text {
  match self {
    :on_course => "On course for the pearl. Leave the valve alone."
    :press_now => "Press now!"
    :close_in => "Press now, to get closer!"
    :wait_for(chamber) => "Wait for the valve to reach chamber {chamber}…"
    :rock_ahead => "Rock ahead!"
    :hold => "Hold steady, and let the valve come round."
    :all_done => "On to the finish."
  }
}
