// The place that a dive goes through. The surface is at a depth of 0.
import ./shell { fewest_chambers }
import ./spiral { most_chambers }
import ./vector { Vector }

pub const most_pearls = most_chambers - fewest_chambers
pub const pearl_radius = 11.0
pub const column_width = 40.0
pub const vent_radius = 130.0

// A roof at this height is out of the water, and out of sight.
pub const no_roof = -260.0

const bottomless = 5000.0

// The depth of a wall of rock at each column, joined by straight lines. It's level past its ends.
pub data Wall { depths: List<F64> } where depths.size > 0

pub fn Wall.depth_at(self, x: F64) -> F64 {
  last = @depths.size - 1
  column = (x / column_width).clamp(0.0, F64(last))
  left = column.floor().to_int_clamped(0, last)
  right = min(left + 1, last)
  @depths[left] + (@depths[right] - @depths[left]) * (column - F64(left))
}

// A column of moving water. A negative speed carries things up.
pub data Vent { x: F64, speed: F64 }

pub data Reef {
  floor: Wall = Wall { depths: [bottomless] },
  roof: Wall = Wall { depths: [no_roof] },
  vents: List<Vent> = [],
  // These are in the order that they're met.
  pearls: List<Vector> = [],
  finish: F64 = F64.infinity(),
}
  // There's room in the shell for a chamber from every pearl.
  where pearls.size <= most_pearls

// How fast the water sinks here. A vent is strongest at its middle.
pub fn Reef.current_at(self, x: F64) -> F64 {
  var speed = 0.0
  for vent in @vents {
    offset = (x - vent.x) / vent_radius
    if offset.abs() < 1.0 { speed += vent.speed * (1.0 - offset * offset) }
  }

  speed
}

// Points on a circle of radius 1, where it can touch a wall that's no steeper than 45 degrees.
const feelers = [-0.72, -0.38, 0.0, 0.38, 0.72].map(x => Vector { x, y: (1.0 - x * x).sqrt() })

// The least and greatest depths at which a round shell fits between the roof and the floor.
pub fn Reef.room_at(self, x: F64, radius: F64) -> (F64, F64) {
  var top = no_roof, bottom = bottomless
  for feeler in feelers {
    at = x + feeler.x * radius
    top = max(top, @roof.depth_at(at) + feeler.y * radius)
    bottom = min(bottom, @floor.depth_at(at) - feeler.y * radius)
  }

  (top, bottom)
}
