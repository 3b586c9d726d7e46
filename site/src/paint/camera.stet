// Which part of the sea a screen shows.
import page { Rect }
import ../rules/vector { Vector }

// A screen shows at least this much, so that a pearl is in it once the shell is within 700. That
// includes room for the dial, which is behind the shell on a wide screen and below the reef on a
// tall one.
const least_if_wide = Vector { x: 1150.0, y: 800.0 }
const least_if_tall = Vector { x: 900.0, y: 1600.0 }

const highest_top = -80.0
const lowest_bottom = 910.0

// The focus is at least this far into the lane, which leaves room for the largest shell behind it.
const least_behind = 110.0

// `corner` is the point of the sea at the top left of the screen, and `size` is how much shows.
pub data Camera { corner: Vector, size: Vector, scale: F64 }

// The lane is the part of the screen that nothing covers, in pixels. `focus` has the shell's place
// along the reef, and the depth that matters most.
pub fn Camera.new(screen: Vector, lane: Rect, focus: Vector, shell: Vector, radius: F64) -> Camera {
  // Wherever the focus is, the whole ring is in the lane if it fits. Its stroke adds up to 3 units.
  spec pixels = result.scale
  claim if is_modest(screen) and is_modest(focus) and is_modest(shell) {
    pixels >= 0.01
      and is_shown(shell.x, radius + 3.0, result.corner.x, lane.x / pixels, lane.width / pixels)
      and is_shown(shell.y, radius + 3.0, result.corner.y, lane.y / pixels, lane.height / pixels)
  }

  least = if screen.x > screen.y { least_if_wide } else { least_if_tall }
  scale = max(min(screen.x / least.x, screen.y / least.y), 0.01)
  size = screen / scale
  (inset, room) =
    (Vector { x: lane.x, y: lane.y } / scale, Vector { x: lane.width, y: lane.height } / scale)

  // A wide screen has the shell well in, and a narrow one spends its width on what's ahead.
  usual = (size.x - 760.0).clamp(140.0, max(size.x * 0.29, 140.0))
  behind = max(usual, inset.x + least_behind)

  // A tall lane has height to spare, most of which goes below the reef.
  spare = room.y - (lowest_bottom - highest_top)
  top = if spare > 0.0 {
    highest_top - spare * 0.2
  } else {
    (focus.y - room.y / 2.0).clamp(highest_top, highest_top - spare)
  }

  corner = Vector {
    x: showing(shell.x, radius + 3.0, focus.x - behind, inset.x, room.x),
    y: showing(shell.y, radius + 3.0, top - inset.y, inset.y, room.y),
  }

  Camera { corner, size, scale }
}

// Moves the screen's edge as little as it takes to have all that's within `reach` of `middle` in a
// lane which starts `inset` from that edge.
fn showing(middle: F64, reach: F64, edge: F64, inset: F64, room: F64) -> F64 {
  claim if middle.abs() <= 1e6 and not edge.is_nan() {
    is_shown(middle, reach, result, inset, room)
  }

  // A unit to spare on each side outweighs any rounding.
  max(min(edge, middle - reach - inset - 1.0), middle + reach - inset - room + 1.0)
}

// These limits are far beyond any reef or screen, and only keep rounding small.
spec fn is_modest(point: Vector) -> Bool { point.x.abs() <= 1e6 and point.y.abs() <= 1e6 }

spec fn is_shown(middle: F64, reach: F64, edge: F64, inset: F64, room: F64) -> Bool {
  if inset.abs() <= 1e6 and 0.0 <= reach and 2.0 * reach + 3.0 <= room <= 1e6 {
    edge + inset <= middle - reach and middle + reach <= edge + inset + room
  }
}

pub fn Camera.right(self) -> F64 { @corner.x + @size.x }
pub fn Camera.bottom(self) -> F64 { @corner.y + @size.y }

pub fn Camera.sees(self, x: F64, margin: F64) -> Bool { @corner.x - margin < x < @right() + margin }

pub fn Camera.on_screen(self, point: Vector) -> Vector { (point - @corner) * @scale }

// One of a row of evenly spaced things, and where it appears in the sea.
pub data Slot { index: Int, x: F64 }

// The things that show, of a row that moves past at `pace` times the reef's speed. A slow row looks
// far away.
pub fn Camera.slots(self, spacing: F64, margin: F64, pace: F64 = 1.0) -> List<Slot> {
  left = @corner.x * pace
  first = ((left - margin) / spacing).floor().to_int_clamped()
  count = ((@size.x + 2.0 * margin) / spacing).to_int_clamped(0, 2000) + 3
  List.filled_by(count, i => Slot {
    index: first + i,
    x: F64(first + i) * spacing - left + @corner.x,
  })
}

// A number from 0 to 1 that looks random, but is always the same for one slot and one purpose.
pub fn Slot.chance(self, purpose: Int) -> F64 {
  ((F64(@index) * 12.9898 + F64(purpose) * 78.233).sin() * 43758.5453).floor_mod(1.0)
}
