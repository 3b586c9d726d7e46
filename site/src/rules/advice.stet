// What a forecast comes to, in words.
import ./dive { Dive }
import ./forecast { Forecast }
import ./reef { Reef }

pub type Advice =
  | on_course
  | press_now
  | wait_for(chamber: Int)
  | rock_ahead
  | go_deeper
  | go_higher
  | hold
  | all_done

// A pearl that's nearer than this to the depth that the shell is heading for needs no large change.
const close_enough = 70.0

pub fn advise(dive: Dive, reef: Reef, forecast: Forecast) -> Advice {
  // Neither a press nor a rest is recommended unless its own course catches the pearl.
  claim if result == :press_now { forecast.pressed.catches_pearl() }
  claim if result == :on_course { forecast.unpressed.catches_pearl() }

  pearl = dive.next_pearl(reef) else return :all_done
  if forecast.unpressed.catches_pearl() { return :on_course }
  if forecast.is_time_to_press() { return :press_now }
  if forecast.next_chance() is some(branch) { return :wait_for(branch.chamber) }
  if forecast.unpressed.scrape_at is not none { return :rock_ahead }

  points = forecast.unpressed.points
  heading = points.first_where(point => point.x >= pearl.x) else points[points.size - 1]
  if (heading.y - pearl.y).abs() < close_enough and heading.x < pearl.x { return :hold }
  if heading.y < pearl.y { :go_deeper } else { :go_higher }
}

pub fn Advice.words(self) -> Text {
  match self {
    :on_course => "On course for the pearl. Leave the valve alone."
    :press_now => "Press now!"
    :wait_for(chamber) => "Wait for the valve to reach chamber {chamber}…"
    :rock_ahead => "Rock ahead!"
    :go_deeper => "You're heading too high. Flood a chamber to sink."
    :go_higher => "You're heading too low. Drain a chamber to rise."
    :hold => "Steady. The pearl is still far off."
    :all_done => "On to the finish."
  }
}
