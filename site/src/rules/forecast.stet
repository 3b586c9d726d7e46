// What would happen next, found by swimming copies of the dive.
import ./body { ticks_per_second }
import ./dive { Dive }
import ./reef { Reef }
import ./shell { ticks_per_beat }
import ./vector { Vector }

pub const ticks_per_point = 6

// How many of the chambers ahead of the valve get a branch.
const branches_ahead = 6

// A way that the dive could go, if nothing more were pressed after its start.
pub data Course {
  points: List<Vector>,
  // The index of the first point after it catches the next pearl, or after it touches rock.
  catch_at: Int? = none,
  scrape_at: Int? = none,
}

pub fn Course.catches_pearl(self) -> Bool { @catch_at is not none }

// The course that comes of pressing the chamber with this number, so many beats from now.
pub data Branch { chamber: Int, beats_away: Int, course: Course }

// `pressed` is for a press on this very tick. The later branches are for presses in the middle of
// each beat to come.
pub data Forecast { unpressed: Course, pressed: Course, later: List<Branch> }

pub fn Forecast.new(dive: Dive, reef: Reef, seconds: Int) -> Forecast {
  horizon = dive.ticks + seconds * ticks_per_second
  Forecast {
    unpressed: course(dive, reef, horizon),
    pressed: course_after_press(dive, reef, horizon),
    later: branches(dive, reef, horizon),
  }
}

// Whether a press on this tick would turn a miss into a catch.
pub fn Forecast.is_time_to_press(self) -> Bool {
  @pressed.catches_pearl() and not @unpressed.catches_pearl()
}

// The first press to come that would catch the pearl.
pub fn Forecast.next_chance(self) -> read Branch? {
  @later.first_where(branch => branch.course.catches_pearl())
}

// The branches stop at the next pearl, since the chambers are rearranged if it's caught.
fn branches(from: Dive, reef: Reef, horizon: Int) -> List<Branch> {
  var dive = copy from, found = List<Branch>()
  for beats_away in 1..=branches_ahead {
    tick = from.ticks - from.shell.dwell + beats_away * ticks_per_beat + ticks_per_beat / 2
    while dive.ticks < tick { dive.advance(reef) }
    if dive.fates.size > from.fates.size { break }
    chamber = dive.shell.number_of(dive.shell.valve)
    found.push(Branch { chamber, beats_away, course: course_after_press(dive, reef, horizon) })
  }

  found
}

fn course_after_press(take dive: Dive, reef: Reef, horizon: Int) -> Course {
  dive.press()
  course(dive, reef, horizon)
}

fn course(take dive: Dive, reef: Reef, horizon: Int) -> Course {
  (pearl, scrapes) = (dive.fates.size, dive.scrapes)
  var way = Course { points: [dive.body.position] }
  while dive.ticks < horizon and not dive.is_over(reef) {
    dive.advance(reef)

    // Points are taken on fixed ticks, so that they stay put from one frame to the next.
    if dive.ticks % ticks_per_point != 0 { continue }
    index = way.points.size
    way.points.push(dive.body.position)
    if way.catch_at is none and dive.fates.get(pearl) == :caught { way.catch_at = index }
    if way.scrape_at is none and dive.scrapes > scrapes { way.scrape_at = index }
  }

  way
}
