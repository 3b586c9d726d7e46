// The chambers, the valve that tours them, and the lift and tilt that come of them.
import ./spiral { Chamber, chambers, most_chambers }

pub const fewest_chambers = 7

// The valve spends one beat in each chamber.
pub const ticks_per_beat = 28

// The keel pulls the shell upright as hard as all its chambers' water would if it hung this far
// below the middle, in thousandths of a radius.
const keel_depth = 740

// No shell holds nearly this much. A proof about rounding needs some such limit.
const most_capacity = 5_000_000

// A chamber has no state between these two.
pub type Fill = empty | full

pub fn Fill.other(self) -> Fill {
  if self == :full { :empty } else { :full }
}

// A chamber's `place` is counted from the outermost, which is 0. The valve runs inward, from coarse
// to fine, and then starts again at the outside.
pub type Shell { pub readonly fills: List<Fill>, pub readonly valve: Int, pub readonly dwell: Int }
  claim fewest_chambers <= @fills.size <= most_chambers
  // The valve is always in a chamber, so there's no moment when a press would do nothing.
  claim 0 <= @valve < @fills.size
  claim 0 <= @dwell < ticks_per_beat

// A new shell is trimmed to swim almost level.
pub fn Shell.new() -> Shell {
  claim result.fills.size == fewest_chambers

  Shell { fills: [:full, :empty, :empty, :full, :full, :empty, :empty], valve: 0, dwell: 0 }
}

// Floods the chamber that the valve has reached, or drains it if it's flooded.
pub fn Shell.press(edit self) {
  claim @fills.size == old @fills.size and @valve == old @valve and @dwell == old @dwell
  claim every place, fill in @fills { (fill != (old @fills)[place]) == (place == @valve) }

  @fills[@valve] = @fills[@valve].other()
}

// Moves the valve on by one tick.
pub fn Shell.turn_valve(edit self) {
  claim @fills == old @fills
  claim @dwell == (old @dwell + 1) % ticks_per_beat
  claim @valve == if @dwell == 0 { (old @valve + 1) % @fills.size } else { old @valve }

  @dwell += 1
  if @dwell < ticks_per_beat { return }
  @dwell = 0
  @valve = if @valve + 1 < @fills.size { @valve + 1 } else { 0 }
}

// Builds an empty chamber on the outside. The others keep their water, and the valve stays with the
// chamber that it was in.
pub fn Shell.grow(edit self) {
  require @fills.size < most_chambers
  claim @fills == [Fill.empty] + old @fills
  claim @valve == old @valve + 1 and @dwell == old @dwell

  @fills.insert(0, :empty)
  @valve += 1
}

// The number that a player knows a chamber by. It counts from the inside, so growth doesn't change
// it.
pub fn Shell.number_of(self, place: Int) -> Int { @fills.size - place }

// What the chambers do to the shell. The brass is weighted to hang level and still with every
// chamber half full, so a full chamber adds to the load just what an empty one takes off it.
pub data Load {
  capacity: Int = 0,
  // The volume of water, less the volume of air.
  weight: Int = 0,
  // The moments of that weight about the shell's middle.
  forward: Int = 0,
  down: Int = 0,
}

fn weight_of(chamber: Chamber, fill: Fill) -> Int {
  if fill == :full { chamber.volume } else { -chamber.volume }
}

pub fn Shell.load(self) -> Load {
  claim result.capacity == range_list(0, @fills.size).sum(place => chambers[place].volume)
  claim result.weight == excess(@fills, @fills.size, :weight)
  claim result.forward == excess(@fills, @fills.size, :forward)
  claim result.down == excess(@fills, @fills.size, :down)
  claim result.weight.abs() <= result.capacity and 0 < result.capacity <= most_capacity

  var load = Load {}
  for place, fill in @fills {
    invariant load.forward == excess(@fills, place, :forward)
    invariant load.down == excess(@fills, place, :down)
    invariant load.weight.abs() <= load.capacity <= place * 300_000

    chamber = chambers[place]
    weight = weight_of(chamber, fill)
    load.capacity += chamber.volume
    load.weight += weight
    load.forward += weight * chamber.forward
    load.down += weight * chamber.down
  }

  load
}

// From 1 when every chamber is empty, to -1 when every one is full.
pub fn Load.lift(self) -> F64 { F64(-@weight) / F64(@capacity) }

// The angle at which the shell's center of weight hangs straight below its middle. It's positive
// when the bow is down.
pub fn Load.tilt(self) -> F64 { F64(@forward).atan2(F64(keel_depth * @capacity + @down)) }

// A press moves the load by the size of one chamber, at that chamber's position. So flooding never
// makes the shell lighter, and draining never makes it heavier.
pub proof fn press_moves_one_chambers_water(before: Shell) {
  after = pressed(before)
  chamber = chambers[before.valve]
  water = if before.fills[before.valve] == :empty {
    2 * chamber.volume
  } else {
    -2 * chamber.volume
  }

  claim after.load().weight == before.load().weight + water
  claim after.load().forward == before.load().forward + water * chamber.forward
  claim after.load().down == before.load().down + water * chamber.down
  claim after.load().capacity == before.load().capacity

  differs_at(before.fills, after.fills, before.valve, before.fills.size, :weight)
  differs_at(before.fills, after.fills, before.valve, before.fills.size, :forward)
  differs_at(before.fills, after.fills, before.valve, before.fills.size, :down)
}

// The lift is the share of the shell's capacity that's air, less the share that's water.
pub proof fn lift_is_air_less_water(shell: Shell) {
  load = shell.load()
  claim (load.lift() * F64(load.capacity) + F64(load.weight)).abs() <= 1e-6
  claim load.lift().abs() <= 1.000_001
}

// Flooding any chamber of any shell takes some lift away, and draining one adds some.
pub proof fn more_water_gives_less_lift(before: Shell) {
  (lift_before, lift_after) = (before.load().lift(), pressed(before).load().lift())
  claim if before.fills[before.valve] == :empty {
    lift_before - lift_after >= 0.001
  } else {
    lift_after - lift_before >= 0.001
  }

  press_moves_one_chambers_water(before)
  if before.fills[before.valve] == :empty {
    heavier_has_less_lift(before.load(), pressed(before).load())
  } else {
    heavier_has_less_lift(pressed(before).load(), before.load())
  }
}

proof fn heavier_has_less_lift(light: Load, heavy: Load) {
  require 0 < light.capacity <= most_capacity, heavy.capacity == light.capacity
  require -light.capacity <= light.weight, heavy.weight <= heavy.capacity
  require heavy.weight - light.weight >= 10_000
  claim light.lift() - heavy.lift() >= 0.001
}

pub spec fn pressed(shell: Shell) -> Shell {
  var after = shell
  after.press()
  after
}

proof fn differs_at(a: [Fill], b: [Fill], at: Int, count: Int, measure: Measure) {
  require a.size == b.size and 0 <= count <= a.size <= most_chambers and 0 <= at < a.size
  require every place in 0..a.size { (a[place] != b[place]) == (place == at) }

  spec step = if a[at] == :empty { 2 * amount(at, measure) } else { -2 * amount(at, measure) }
  claim excess(b, count, measure) == excess(a, count, measure) + (if at < count { step } else { 0 })

  if count > 0 { differs_at(a, b, at, count - 1, measure) }
}

type Measure = weight | forward | down

spec fn amount(place: Int, measure: Measure) -> Int {
  require 0 <= place < most_chambers

  chamber = chambers[place]
  match measure {
    :weight => chamber.volume
    :forward => chamber.volume * chamber.forward
    :down => chamber.volume * chamber.down
  }
}

// How much more of a measure the flooded chambers have than the empty ones, among the first few.
spec fn excess(fills: [Fill], count: Int, measure: Measure) -> Int {
  require 0 <= count <= fills.size <= most_chambers

  range_list(0, count).sum(place => {
    if fills[place] == :full { amount(place, measure) } else { -amount(place, measure) }
  })
}
