// One swim through a reef. The player, the pilot and the forecasts all use this.
import ./body { Body, is_jetting, swum, ticks_per_second }
import ./reef { Reef, most_pearls, pearl_radius }
import ./shell { Fill, Shell, fewest_chambers, ticks_per_beat }
import ./vector { Vector }

pub const start = Vector { x: 800.0, y: 380.0 }

// A shell that's too light floats with its middle at this depth.
pub const floating_depth = 14.0

// Touches of the rock that are closer together than this count as one scrape.
const scrape_ticks = ticks_per_second

pub type Fate = caught | missed

pub type Dive {
  pub readonly shell: Shell,
  pub readonly body: Body,
  // What became of each pearl so far.
  pub readonly fates: List<Fate> = [],
  pub readonly ticks: Int = 0,
  pub readonly presses: Int = 0,
  pub readonly scrapes: Int = 0,
  pub readonly ticks_since_rock: Int = scrape_ticks,
}
  // Each pearl has added one chamber, and nothing else has added any.
  claim @shell.fills.size == fewest_chambers + @fates.count(fate => fate == :caught)
  claim @fates.size <= most_pearls
  // The valve keeps time with the dive.
  claim @ticks >= 0 and @shell.dwell == @ticks % ticks_per_beat
  // The first touch of rock always counts.
  claim @scrapes > 0 or (@scrapes == 0 and @ticks_since_rock >= scrape_ticks)

pub fn Dive.new() -> Dive { Dive { shell: Shell(), body: Body { position: start } } }

pub fn Dive.pearls_caught(self) -> Int { @fates.count(fate => fate == :caught) }

pub fn Dive.has_missed(self) -> Bool { @fates.has(:missed) }

pub fn Dive.radius(self) -> F64 { radius_with(@shell.fills.size) }

pub fn radius_with(chambers: Int) -> F64 { 30.0 + 2.0 * F64(chambers) }

// How near a pearl has to be to the shell's middle for the two to touch.
pub fn Dive.reach(self) -> F64 { @radius() + pearl_radius }

pub fn Dive.next_pearl(self, reef: Reef) -> Vector? { reef.pearls.get(@fates.size) }

pub fn Dive.is_over(self, reef: Reef) -> Bool { @body.position.x >= reef.finish }

// This is all that a player can do.
pub fn Dive.press(edit self) {
  claim @shell.fills.size == old @shell.fills.size
  claim every place, fill in @shell.fills {
    (fill != (old @shell.fills)[place]) == (place == old @shell.valve)
  }

  claim @shell.valve == old @shell.valve
  claim identical(self, Dive { ..old self, shell: @shell, presses: old @presses + 1 })

  @shell.press()
  @presses += 1
}

// Moves on by one tick.
pub fn Dive.advance(edit self, reef: Reef) {
  // No chamber floods or drains by itself, and a new one is empty.
  claim if @pearls_caught() == old @pearls_caught() {
    @shell.fills == old @shell.fills
  } else {
    @pearls_caught() == old @pearls_caught() + 1 and @shell.fills == [Fill.empty] + old @shell.fills
  }

  // The next pearl is caught just when the shell has come to touch it.
  claim (@pearls_caught() > old @pearls_caught())
    == (old @next_pearl(reef) is some(pearl) and (pearl - @body.position).length() <= old @reach())

  // It stays the next pearl until it's caught, or until the whole shell has gone past the whole of
  // it. What became of the earlier ones never changes.
  spec touching = old @radius() + pearl_radius
  claim @fates
    == old @fates + match old @next_pearl(reef) {
      some(pearl) if (pearl - @body.position).length() <= touching => [Fate.caught]
      some(pearl) if @body.position.x > pearl.x + touching => [Fate.missed]
      else => []
    }

  // The shell swims by its own load. The surface and the rock can stop it rising or sinking, and
  // nothing else has any effect.
  spec free = swum(
    old @body,
    (old @shell).load(),
    is_jetting(old @ticks),
    reef.current_at(old @body.position.x),
  )
  spec room = reef.room_at(free.position.x, old @radius())
  spec depth = if free.position.y < floating_depth { floating_depth } else { free.position.y }
  spec is_clear = room.0 <= depth <= room.1
  claim if is_clear { @body.position.y == depth and @scrapes == old @scrapes }
  claim if is_clear and free.position.y >= floating_depth { identical(@body, free) }
  claim identical(@body, Body {
    ..free,
    position: Vector { ..free.position, y: @body.position.y },
    velocity: Vector { ..free.velocity, y: @body.velocity.y },
  })

  // A dive that has no scrapes has never been stopped by rock.
  claim @scrapes >= old @scrapes
  claim if @scrapes == 0 { is_clear }

  // The shell is left where there's room for it, if there's any.
  claim if room.0 <= room.1 { room.0 <= @body.position.y <= room.1 }

  // At the end of a beat the valve moves to the next chamber, and it's never moved otherwise.
  claim @shell.valve - (@pearls_caught() - old @pearls_caught())
    == if @shell.dwell == 0 {
      (old @shell.valve + 1) % old @shell.fills.size
    } else {
      old @shell.valve
    }

  claim @ticks == old @ticks + 1 and @presses == old @presses

  @body.swim(@shell.load(), is_jetting(@ticks), reef.current_at(@body.position.x))
  @shell.turn_valve()
  @ticks += 1
  @keep_in_water(reef)
  @meet_pearl(reef)
}

fn Dive.keep_in_water(edit self, reef: Reef) {
  if @body.position.y < floating_depth { @body.stop_at(floating_depth) }

  (top, bottom) = reef.room_at(@body.position.x, @radius())
  depth = @body.position.y
  if top <= depth <= bottom {
    @ticks_since_rock += 1
    return
  }

  @body.stop_at(if depth < top { top } else { bottom })
  if @ticks_since_rock >= scrape_ticks { @scrapes += 1 }
  @ticks_since_rock = 0
}

fn Dive.meet_pearl(edit self, reef: Reef) {
  pearl = @next_pearl(reef) else return
  if (pearl - @body.position).length() <= @reach() {
    @shell.grow()
    @fates.push(:caught)
  } else if @body.position.x > pearl.x + @reach() {
    @fates.push(:missed)
  }
}

// What comes of a dive in so many ticks, if it's pressed on each of the listed ones. The pilot's
// replay, the page's clock and the forecast are each proved to do just this.
pub spec fn played(dive: Dive, reef: Reef, presses: [Int], ticks: Int) -> Dive? {
  if ticks <= 0 { return dive }
  before = try played(dive, reef, presses, ticks - 1)
  advanced(if presses.has(before.ticks) { try pressed(before) } else { before }, reef)
}

// A dive from the start, after so many ticks and all these presses, which are listed by their ticks
// and in order. Unlike the pilot, a player can press more than once on a tick.
pub spec fn replayed(reef: Reef, presses: [Int], ticks: Int) -> Dive? {
  decreases presses.size + max(ticks, 0)

  if presses.last() is some(latest) and latest >= ticks {
    if latest > ticks { return none }
    return pressed(try replayed(reef, presses[..presses.size - 1], ticks))
  }

  if ticks <= 0 { Dive() } else { advanced(try replayed(reef, presses, ticks - 1), reef) }
}

// Only claims call these two. To a proof, they give none if a count overflows.
pub fn pressed(dive: Dive) -> Dive? {
  var after = copy dive
  after.press()
  after
}

pub fn advanced(dive: Dive, reef: Reef) -> Dive? {
  var after = copy dive
  after.advance(reef)
  after
}
