// What would happen next, found by swimming copies of the dive.
import ./body { ticks_per_second }
import ./dive { Dive, played, pressed }
import ./reef { Reef }
import ./shell { ticks_per_beat }
import ./vector { Vector }

pub const ticks_per_point = 6

// How many of the chambers ahead of the valve get a branch.
const branches_ahead = 6

// A way that the dive could go, if nothing more were pressed after its start.
pub data Course {
  points: List<Vector>,
  // The index of the first point after it catches the next pearl, or after it touches rock.
  catch_at: Int? = none,
  scrape_at: Int? = none,
}

pub fn Course.catches_pearl(self) -> Bool { @catch_at is not none }

// The part that's drawn. What follows a catch is left for the next forecast.
pub fn Course.shown(self) -> [Vector] {
  @points[..min((@catch_at else @points.size) + 1, @points.size)]
}

// Where that part first touches rock.
pub fn Course.scrape(self) -> Vector? { @shown().get(try @scrape_at) }

// The course that comes of pressing the chamber with this number, so many beats from now.
pub data Branch { chamber: Int, beats_away: Int, course: Course }

// `pressed` is for a press on this very tick. The later branches are for presses in the middle of
// each beat to come.
pub data Forecast { unpressed: Course, pressed: Course, later: List<Branch> }

pub fn Forecast.new(dive: Dive, reef: Reef, seconds: Int) -> Forecast {
  claim foretells(result.unpressed, dive, reef)
  claim pressed(dive) is some(after) and foretells(result.pressed, after, reef)
  claim every branch in result.later { foretells_press(branch, dive, reef) }

  horizon = dive.ticks + seconds * ticks_per_second
  Forecast {
    unpressed: course(dive, reef, horizon),
    pressed: course_after_press(dive, reef, horizon),
    later: branches(dive, reef, horizon),
  }
}

// The line for a press, and its number, are gold if that press would turn a miss into a catch.
pub fn Forecast.is_gold(self, line: Course) -> Bool {
  line.catches_pearl() and not @unpressed.catches_pearl()
}

pub fn Forecast.is_time_to_press(self) -> Bool { @is_gold(@pressed) }

// The first press to come that would catch the pearl.
pub fn Forecast.next_chance(self) -> read Branch? {
  @later.first_where(branch => branch.course.catches_pearl())
}

// The branches stop at the next pearl, since the chambers are rearranged if it's caught.
fn branches(from: Dive, reef: Reef, horizon: Int) -> List<Branch> {
  claim every branch in result { foretells_press(branch, from, reef) }

  var dive = copy from, found = List<Branch>()
  for beats_away in 1..=branches_ahead {
    invariant identical(some(dive), played(from, reef, [], dive.ticks - from.ticks))
    invariant from.ticks
      <= dive.ticks
      <= from.ticks - from.shell.dwell + beats_away * ticks_per_beat

    tick = from.ticks - from.shell.dwell + beats_away * ticks_per_beat + ticks_per_beat / 2
    while dive.ticks < tick { dive.advance(reef) }

    if dive.fates.size > from.fates.size { break }
    chamber = dive.shell.number_of(dive.shell.valve)
    found.push(Branch { chamber, beats_away, course: course_after_press(dive, reef, horizon) })
  }

  found
}

fn course_after_press(take dive: Dive, reef: Reef, horizon: Int) -> Course {
  claim pressed(old dive) is some(after) and foretells(result, after, reef)

  dive.press()
  course(dive, reef, horizon)
}

fn course(take dive: Dive, reef: Reef, horizon: Int) -> Course {
  claim foretells(result, old dive, reef)

  spec from = dive
  (pearl, scrapes) = (dive.fates.size, dive.scrapes)
  var way = Course { points: [dive.body.position] }
  while dive.ticks < horizon and not dive.is_over(reef) {
    invariant dive.ticks >= from.ticks
    invariant identical(some(dive), played(from, reef, [], dive.ticks - from.ticks))
    invariant way.points.size == 1 + dive.ticks / ticks_per_point - from.ticks / ticks_per_point
    invariant foretells(way, from, reef)
    invariant if way.catches_pearl() { dive.fates.get(pearl) == :caught }

    dive.advance(reef)

    // Points are taken on fixed ticks, so that they stay put from one frame to the next.
    if dive.ticks % ticks_per_point != 0 { continue }
    index = way.points.size
    way.points.push(dive.body.position)
    if way.catch_at is none and dive.fates.get(pearl) == :caught { way.catch_at = index }
    if way.scrape_at is none and dive.scrapes > scrapes { way.scrape_at = index }
  }

  way
}

// Each point is where the dive will be if it's left alone, and the course is marked as catching the
// next pearl from just the point by which the dive has caught it.
spec fn foretells(way: Course, dive: Dive, reef: Reef) -> Bool {
  0 <= (way.catch_at else 0) < way.points.size and every i, point in way.points {
    played(dive, reef, [], i * ticks_per_point - dive.ticks % ticks_per_point) is some(then)
      and identical(point, then.body.position)
      and (way.catch_at is some(at) and at <= i) == (then.fates.get(dive.fates.size) == :caught)
  }
}

// The same for a press in the middle of a later beat, when the valve is in the branch's chamber.
spec fn foretells_press(branch: Branch, dive: Dive, reef: Reef) -> Bool {
  wait = branch.beats_away * ticks_per_beat + ticks_per_beat / 2 - dive.shell.dwell
  played(dive, reef, [], wait) is some(then)
    and then.fates.size == dive.fates.size
    and branch.chamber == then.shell.fills.size - then.shell.valve
    and pressed(then) is some(after)
    and foretells(branch.course, after, reef)
}
