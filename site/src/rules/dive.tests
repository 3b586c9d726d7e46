import ./reef { Vent, Wall }
import ./shell { ticks_per_beat }

fn Dive.swim_for(edit self, seconds: Int, reef: Reef) {
  for _ in 0..seconds * ticks_per_second { @advance(reef) }
}

fn Dive.press_at(edit self, place: Int, reef: Reef) {
  while @shell.valve != place { @advance(reef) }
  @press()
}

// How much deeper than a shell that's left alone is one that had this place pressed.
fn depth_gained(place: Int) -> F64 {
  var pressed = Dive()
  pressed.press_at(place, Reef {})
  var alone = copy pressed
  alone.press()
  pressed.swim_for(3, Reef {})
  alone.swim_for(3, Reef {})
  pressed.body.position.y - alone.body.position.y
}

test "left alone, the nautilus jets forward in pulses and stays nearly level" {
  var dive = Dive(), speeds = List<F64>()
  dive.swim_for(6, Reef {})
  for _ in 0..90 {
    dive.advance(Reef {})
    speeds.push(dive.body.velocity.x)
  }

  expect 30.0 < (speeds.min() else 0.0) < 50.0 and 110.0 < (speeds.max() else 0.0) < 140.0
  expect (dive.body.position.y - start.y).abs() < 30.0
}

test "large chambers steer strongly, and small ones finely" {
  expect depth_gained(0) < -120.0
  expect depth_gained(1) > 80.0
  expect 0.0 < depth_gained(6) < 30.0
}

test "the jet pushes the way that the shell is tilted" {
  load = Shell().load()
  var pushed = Body { position: start, tilt: 0.5 }
  var coasting = copy pushed
  pushed.swim(load, true, 0.0)
  coasting.swim(load, false, 0.0)
  push = pushed.velocity - coasting.velocity
  expect push.y.atan2(push.x).is_near(0.5, 0.01)
}

test "the shell settles at the tilt that its water gives it" {
  var dive = Dive()
  dive.press_at(1, Reef {})
  dive.swim_for(4, Reef {})
  expect dive.body.tilt.is_near(dive.shell.load().tilt(), 0.001) and dive.body.tilt > 0.2
}

test "a pearl that's touched adds a chamber, and one that's passed doesn't" {
  reef = Reef {
    pearls: [start + Vector { x: 150.0, y: 70.0 }, start + Vector { x: 400.0, y: 50.0 }],
  }

  var dive = Dive()
  dive.swim_for(4, reef)
  expect dive.fates == [:missed] and dive.shell.fills.size == 7
  dive.swim_for(3, reef)
  expect dive.fates == [:missed, :caught] and dive.shell.fills.size == 8
}

test "a light shell floats at the surface, which is no scrape" {
  var dive = Dive()
  dive.press()
  dive.swim_for(12, Reef {})
  expect dive.body.position.y == floating_depth and dive.scrapes == 0
}

test "a long slide along the floor is one scrape, and the shell can lift off again" {
  reef = Reef { floor: Wall { depths: [500.0] } }
  var dive = Dive()
  dive.press_at(1, reef)
  dive.swim_for(10, reef)
  expect dive.body.position.y == 500.0 - dive.radius() and dive.scrapes == 1
  dive.press_at(0, reef)
  dive.swim_for(4, reef)
  expect dive.body.position.y < 430.0
  dive.press_at(0, reef)
  dive.swim_for(10, reef)
  expect dive.scrapes == 2
}

test "a roof stops a shell that rises" {
  reef = Reef { roof: Wall { depths: [200.0] } }
  var dive = Dive()
  dive.press()
  dive.swim_for(6, reef)
  expect dive.body.position.y == 200.0 + dive.radius() and dive.scrapes == 1
}

test "a vent carries the shell with it" {
  var dive = Dive()
  dive.swim_for(7, Reef { vents: [Vent { x: start.x + 200.0, speed: -60.0 }] })
  expect dive.body.position.y < start.y - 100.0
}

test "whatever is pressed, the nautilus keeps going forward" (waits: List<u8>) {
  var dive = Dive()
  for wait in waits {
    for _ in 0..Int(wait) % (3 * ticks_per_beat) {
      before = dive.body.position.x
      dive.advance(Reef {})
      expect dive.body.position.x > before
    }

    dive.press()
  }
}

// The next pearl's fate, and where the shell is, on the tick when that's settled.
fn settle(pearl: Vector) -> (Fate, Vector) {
  var dive = Dive()
  while dive.fates.is_empty() { dive.advance(Reef { pearls: [pearl] }) }
  (dive.fates[0], dive.body.position)
}

// A new shell's radius is 44 and a pearl's is 11.
test "a pearl is missed only once the shell is 55 past it" {
  pearl = start + Vector { x: 300.0, y: each(-200.0, 200.0) }
  (fate, position) = settle(pearl)
  expect fate == :missed and 55.0 < position.x - pearl.x < 57.5
}

test "a pearl can still be caught after the shell's middle has passed it" {
  // A rising shell comes up beneath a pearl that's already astern of its middle.
  reef = Reef { pearls: [start + Vector { x: -10.0, y: -60.0 }] }
  var dive = Dive()
  dive.body.velocity.y = -70.0
  dive.swim_for(2, reef)
  expect dive.fates == [:caught]
}

test "the shell's reach is a circle of its own radius and the pearl's" {
  direction = Vector.at_angle(each(-90.0, -45.0, 0.0, 30.0, 90.0, 150.0).to_radians())
  (distance, caught) = each((54.5, 1), (55.5, 0))
  var dive = Dive()
  dive.advance(Reef { pearls: [start + direction * distance] })
  expect dive.pearls_caught() == caught
}
