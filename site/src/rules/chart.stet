// A finished reef, together with the route that shows that it can be swum.
import random { Rng }
import ./carving { carve_floor, carve_roof }
import ./dive { start }
import ./pilot { Route, explore }
import ./reef { Reef, Vent }
import ./vector { Vector }
import ./waters { Waters }

const most_attempts = 500
const vent_spacing = 900.0

// A pearl's new chamber bends the track a little before the shell's middle gets to the pearl. This
// is how far it may stray, which is about a third of the smallest shell's radius.
const most_stray = 15.0

// Only this file can make a chart, and the page dives nothing else.
pub type Chart { pub readonly waters: Waters, pub readonly seed: Int, pub readonly route: Route }
  claim @route.reef.pearls.size == @waters.pearls
  // From the start, the route's presses reach the finish with every pearl and without a scrape.
  claim @route.replay().end.is_over(@route.reef)
  claim @route.replay().end.pearls_caught() == @waters.pearls
  claim @route.replay().end.scrapes == 0
  claim every pearl in @route.reef.pearls {
    any point in @route.replay().track { (point - pearl).length() < 15.0 }
  }
  // Par is the number of presses that the swim really made.
  claim @route.replay().end.presses == @route.presses.size

fn is_on_track(pearl: Vector, track: [Vector]) -> Bool {
  track.any(point => (point - pearl).length() < most_stray)
}

// The same waters and seed always give the same chart.
pub fn Chart.survey(waters: Waters, seed: Int) -> Chart {
  claim result.waters == waters and result.seed == seed

  var rng = random.stream(seed, Int(waters))
  for _ in 0..most_attempts {
    route = propose(waters, edit rng) else continue
    replay = route.replay()
    if not route.reef.pearls.all(pearl => is_on_track(pearl, replay.track)) { continue }
    end = replay.end
    if end.presses != route.presses.size { continue }
    has_every_pearl = end.pearls_caught() == waters.pearls == route.reef.pearls.size
    if has_every_pearl and end.scrapes == 0 and end.is_over(route.reef) {
      return Chart { waters, seed, route }
    }
  }

  panic("the pilot found no way through {waters.title}")
}

pub fn Chart.title(self) -> Text {
  if @waters == :uncharted { "Uncharted No. {@seed}" } else { @waters.title }
}

pub fn Chart.reef(self) -> read Reef {
  claim identical(result, @route.reef)

  @route.reef
}

// The number of presses that the pilot used.
pub fn Chart.par(self) -> Int { @route.presses.size }

fn propose(waters: Waters, edit rng: Rng) -> Route? {
  vents = if waters.has_vents { scatter_vents(edit rng) } else { [] }
  route = try explore(waters, Reef { vents }, edit rng)
  track = route.replay().track
  floor = carve_floor(track, waters.clearance, edit rng)
  roof = carve_roof(track, waters.clearance, waters.cover, edit rng)
  Route { ..route, reef: Reef { ..route.reef, floor, roof } }
}

// Hot vents that lift alternate with cold wells that pull down.
fn scatter_vents(edit rng: Rng) -> List<Vent> {
  List.filled_by(8, i => {
    strength = 38.0 + 18.0 * rng.float()
    x = start.x + vent_spacing * (F64(i) + 0.7 + 0.4 * rng.float())
    Vent { x, speed: if i % 2 == 0 { -strength } else { strength } }
  })
}
