// The pilot swims through open water before there's any reef, and drops pearls where it has been.
import random { Rng }
import ./body { ticks_per_second }
import ./dive { Dive, played }
import ./reef { Reef, most_pearls }
import ./shell { ticks_per_beat }
import ./vector { Vector }
import ./waters { Waters }

// The pilot keeps between these depths, which leaves room for rock above and below.
const shallowest = 90.0
const deepest = 670.0

// The pilot never has to be quicker than a person. It waits this long after the start or a pearl,
// presses only in the middle of a beat, and has done pressing well before the next pearl.
const first_wait = 4 * ticks_per_second
const wait_after_pearl = 3 * ticks_per_second / 2
const approach = 5 * ticks_per_second / 2

// A shell that drifts on from the last pearl has to miss the next by this much.
const least_detour = 130.0

const tries_per_leg = 60

// A route is the ticks on which the pilot pressed, and the water that it left its pearls in.
pub data Route { reef: Reef, presses: List<Int> }

// Moves on by one tick, with a press first if there's one on this tick.
pub fn follow(edit dive: Dive, reef: Reef, presses: [Int]) {
  claim identical(some(dive), played(old dive, reef, presses, 1))

  if presses.has(dive.ticks) { dive.press() }
  dive.advance(reef)
}

// Returns none if the pilot swims into a dead end, and another try will take another way.
pub fn explore(waters: Waters, take open_water: Reef, edit rng: Rng) -> Route? {
  var leg = Leg { route: Route { reef: open_water, presses: [] }, end: Dive() }
  for _ in 0..waters.pearls { leg = try find_leg(leg, waters, edit rng) }

  last_stretch = drift(leg.end, leg.route.reef, wait_after_pearl * 2)
  finish = (try last_stretch.last()).x
  Route { ..leg.route, reef: Reef { ..leg.route.reef, finish } }
}

// The route so far, and the pilot at the moment when it catches the latest pearl.
data Leg { route: Route, end: Dive }

fn find_leg(from: Leg, waters: Waters, edit rng: Rng) -> Leg? {
  // There's time for the valve to pass every chamber, with a few beats to spare.
  wait = if from.end.ticks == 0 { first_wait } else { wait_after_pearl }
  first_beat = (from.end.ticks + wait).ceil_div(ticks_per_beat)
  beats = List.filled_by(from.end.shell.fills.size + 1 + rng.below(4), beat => first_beat + beat)
  chances = beats.map(beat => beat * ticks_per_beat + ticks_per_beat / 2)
  arrival = (first_beat + beats.size) * ticks_per_beat + approach
  idle = drift(from.end, from.route.reef, arrival - from.end.ticks + approach)

  for _ in 0..tries_per_leg {
    presses = rng.sample(chances, 1 + rng.below(waters.leg_presses)).sorted()
    pearl = scout(from, presses, arrival) else continue
    if idle.any(point => (point - pearl).length() < least_detour) { continue }
    leg = fetch(from, presses, pearl) else continue
    if drift(leg.end, leg.route.reef, wait_after_pearl * 2).all(is_in_bounds) { return leg }
  }

  none
}

// Where these presses have taken the pilot by the arrival, unless it leaves its bounds on the way.
fn scout(from: Leg, presses: [Int], arrival: Int) -> Vector? {
  var dive = copy from.end
  while dive.ticks < arrival {
    follow(edit dive, from.route.reef, presses)
    if not is_in_bounds(dive.body.position) { return none }
  }

  dive.body.position
}

// Swims the leg again with the pearl in place, since the chamber that it adds changes the rest.
fn fetch(from: Leg, presses: [Int], pearl: Vector) -> Leg? {
  if from.route.reef.pearls.size == most_pearls { return none }
  reef = Reef { ..copy from.route.reef, pearls: copy from.route.reef.pearls + [pearl] }
  var dive = copy from.end
  while dive.next_pearl(reef) is not none { follow(edit dive, reef, presses) }

  Leg { route: Route { reef, presses: copy from.route.presses + presses }, end: dive }
}

// The points that a dive would pass if nothing more were pressed.
fn drift(from: Dive, reef: Reef, ticks: Int) -> List<Vector> {
  var dive = copy from, points = List<Vector>()
  for _ in 0..ticks {
    dive.advance(reef)
    points.push(dive.body.position)
  }

  points
}

fn is_in_bounds(point: Vector) -> Bool { shallowest <= point.y <= deepest }

// The whole of a route, swum from the start: where the pilot was on each tick, and how it ended.
pub data Replay { track: List<Vector>, end: Dive }

const longest_dive = 300 * ticks_per_second

pub fn Route.replay(self) -> Replay {
  claim identical(some(result.end), played(Dive(), @reef, @presses, result.track.size))
  claim every tick, point in result.track {
    played(Dive(), @reef, @presses, tick) is some(then) and identical(point, then.body.position)
  }

  var dive = Dive(), track = List<Vector>()
  while not dive.is_over(@reef) and dive.ticks < longest_dive {
    invariant identical(some(dive), played(Dive(), @reef, @presses, track.size))

    track.push(dive.body.position)
    follow(edit dive, @reef, @presses)
  }

  Replay { track, end: dive }
}
