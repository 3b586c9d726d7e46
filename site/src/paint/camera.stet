// Which part of the sea a screen shows.
import ../rules/vector { Vector }

// A screen shows at least this much, so that a pearl is in it once the shell is within 700. That
// includes room for the dial, which is behind the shell on a wide screen and below the reef on a
// tall one.
const least_if_wide = Vector { x: 1150.0, y: 800.0 }
const least_if_tall = Vector { x: 900.0, y: 1600.0 }

const highest_top = -80.0
const lowest_bottom = 910.0

// `corner` is the point of the sea at the top left of the screen, and `size` is how much shows.
pub data Camera { corner: Vector, size: Vector, scale: F64 }

// `focus` has the shell's place along the reef, and the depth that matters most.
pub fn Camera.new(screen: Vector, focus: Vector) -> Camera {
  least = if screen.x > screen.y { least_if_wide } else { least_if_tall }
  scale = max(min(screen.x / least.x, screen.y / least.y), 0.01)
  size = screen / scale

  // A wide screen keeps the shell clear of the dial, and a narrow one spends its width on what's
  // ahead.
  behind = (size.x - 760.0).clamp(140.0, max(size.x * 0.29, 140.0))

  // A tall screen has height to spare, most of which goes below the reef, where the dial is.
  spare = size.y - (lowest_bottom - highest_top)
  top = if spare > 0.0 {
    highest_top - spare * 0.2
  } else {
    (focus.y - size.y / 2.0).clamp(highest_top, highest_top - spare)
  }

  Camera { corner: Vector { x: focus.x - behind, y: top }, size, scale }
}

pub fn Camera.right(self) -> F64 { @corner.x + @size.x }
pub fn Camera.bottom(self) -> F64 { @corner.y + @size.y }

pub fn Camera.sees(self, x: F64, margin: F64) -> Bool { @corner.x - margin < x < @right() + margin }

pub fn Camera.on_screen(self, point: Vector) -> Vector { (point - @corner) * @scale }

// One of a row of evenly spaced things, and where it appears in the sea.
pub data Slot { index: Int, x: F64 }

// The things that show, of a row that moves past at `pace` times the reef's speed. A slow row looks
// far away.
pub fn Camera.slots(self, spacing: F64, margin: F64, pace: F64 = 1.0) -> List<Slot> {
  left = @corner.x * pace
  first = ((left - margin) / spacing).floor().to_int_clamped()
  count = ((@size.x + 2.0 * margin) / spacing).to_int_clamped(0, 2000) + 3
  List.filled_by(count, i => Slot {
    index: first + i,
    x: F64(first + i) * spacing - left + @corner.x,
  })
}

// A number from 0 to 1 that looks random, but is always the same for one slot and one purpose.
pub fn Slot.chance(self, purpose: Int) -> F64 {
  ((F64(@index) * 12.9898 + F64(purpose) * 78.233).sin() * 43758.5453).floor_mod(1.0)
}
