// A dive as it's played in real time, by a person or by the pilot.
import ./body { ticks_per_pulse, ticks_per_second }
import ./chart { Chart }
import ./dive { Dive, Fate, played, pressed, replayed, start }
import ./logbook { Score }
import ./shell { Fill, ticks_per_beat }
import ./vector { Vector }

// The page proves that it never runs a dive for longer than this at once, in seconds of the
// dive's own time.
pub const longest_run = 0.2

// A bookmark has to be this far behind, so that winding back again at once goes one pearl further.
const least_rewind = ticks_per_second

pub type Helm = player | pilot

// Something that's worth a sound or a splash.
pub type Event = beat | pulse | pressed(Fill) | caught(Vector) | missed | scraped

// A stretch that was given up by winding back to `tick`, and where each of its presses was made.
pub data Wake { tick: Int, track: List<Vector>, presses: List<Vector> }

pub type Session {
  pub readonly chart: Frozen<Chart>,
  pub readonly helm: Helm,
  pub readonly dive: Dive = Dive(),
  // Where the shell was on each tick so far.
  pub readonly track: List<Vector> = [start],
  // The tick of each press that the player has made and kept.
  pub readonly press_ticks: List<Int> = [],
  // A player's dive as it was at each catch, up to the first miss.
  pub readonly bookmarks: List<Dive> = [],
  pub readonly times_wound_back: Int = 0,
  pub readonly wake: Wake? = none,
  // The part of a tick that has passed, and hasn't been swum yet.
  spare: F64 = 0.0,
}
  claim 0.0 <= @spare <= 1.0
  // The pilot that the player watches swims its chart's route, tick for tick.
  claim if @helm == :pilot {
    identical(some(@dive), played(Dive(), @chart.reef(), @chart.route.presses, @dive.ticks))
  }
  // However often it's wound back, a player's dive is the one that its kept presses make.
  claim if @helm == :player {
    @dive.presses == @press_ticks.size
      and identical(some(@dive), replayed(@chart.reef(), @press_ticks, @dive.ticks))
  }
  // Each bookmark is that same dive at an earlier time, with one more pearl than the last.
  claim every i, mark in @bookmarks {
    0 <= mark.presses <= @press_ticks.size
      and identical(some(mark), replayed(@chart.reef(), @press_ticks[..mark.presses], mark.ticks))
      and mark.ticks <= @dive.ticks
      and mark.fates.size == i + 1
      and not mark.has_missed()
  }
  claim every i, later in @bookmarks {
    every j in 0..i {
      @bookmarks[j].ticks <= later.ticks and @bookmarks[j].presses <= later.presses
    }
  }
  // Until a miss, each of a player's catches has one. The pilot has none.
  claim if @helm == :pilot {
    @bookmarks.is_empty()
  } else {
    @dive.has_missed() or @bookmarks.size == @dive.fates.size
  }
  // Time is never taken back without being counted, and the count never falls.
  claim @times_wound_back >= 0
  claim every pub method {
    @times_wound_back == old @times_wound_back + if @dive.ticks < old @dive.ticks { 1 } else { 0 }
  }
  // Only a press floods or drains a player's chamber, and only winding back takes one back.
  claim every pub method except [press, wind_back] {
    if @helm == :player { is_left_alone(old @dive, @dive) }
  }
  claim every pub method { identical(@chart, old @chart) and @helm == old @helm }

pub fn Session.new(chart: Frozen<Chart>, helm: Helm) -> Session {
  claim identical(result.chart, chart) and result.helm == helm and identical(result.dive, Dive())
  claim result.times_wound_back == 0 and result.wake is none

  Session { chart, helm }
}

pub fn Session.is_over(self) -> Bool { @dive.is_over(@chart.reef()) }

pub fn Session.score(self) -> Score {
  claim result.pearls == @dive.fates.count(fate => fate == :caught)
  claim result.out_of == @chart.route.reef.pearls.size and result.par == @chart.route.presses.size
  claim result.scrapes == @dive.scrapes and result.presses == @dive.presses
  claim result.times_wound_back == @times_wound_back

  Score {
    pearls: @dive.pearls_caught(),
    out_of: @chart.waters.pearls,
    scrapes: @dive.scrapes,
    presses: @dive.presses,
    par: @chart.par(),
    times_wound_back: @times_wound_back,
  }
}

// The player's press. It can't disturb the pilot, or change a dive that's over.
pub fn Session.press(edit self) -> Event? {
  claim (result is none) == (@helm == :pilot or old @is_over())
  claim if result is none { identical(self, old self) }
  claim if result is not none { @dive.presses == old @dive.presses + 1 }
  claim if result is not none { identical(some(@dive), pressed(old @dive)) }
  claim @dive.shell.fills.size == old @dive.shell.fills.size
  claim every place, fill in @dive.shell.fills {
    (fill != (old @dive.shell.fills)[place])
      == (result is not none and place == old @dive.shell.valve)
  }

  claim if result is not none { @press_ticks == old @press_ticks + [@dive.ticks] }

  if @helm == :pilot or @is_over() { return none }
  @press_ticks.push(@dive.ticks)
  work_valve(edit @dive)
}

fn work_valve(edit dive: Dive) -> Event {
  dive.press()
  :pressed(dive.shell.fills[dive.shell.valve])
}

// The number of the pearl that winding back would return to, counting from 1.
pub fn Session.way_back(self) -> Int? {
  1 + try @bookmarks.find_last_where(mark => @dive.ticks - mark.ticks >= least_rewind)
}

// Whether the dive has been wound back to a pearl, and hasn't swum on from it yet.
pub fn Session.is_just_wound_back(self) -> Bool { @wake?.tick == @dive.ticks }

// Returns false, and does nothing, if there's no bookmark to go back to.
pub fn Session.wind_back(edit self) -> Bool {
  spec now = old @dive.ticks
  claim result == any mark in old @bookmarks { now - mark.ticks >= 60 }
  claim if not result { identical(self, old self) }

  // It goes to the latest bookmark that's a second behind, and forgets the later ones.
  claim if result {
    old @way_back() == @dive.fates.size
      and identical(some(@dive), (old @bookmarks).get(@dive.fates.size - 1))
      and identical(@bookmarks[..], (old @bookmarks)[..@dive.fates.size])
      and now - @dive.ticks >= 60
      and every i, mark in old @bookmarks { i < @dive.fates.size or now - mark.ticks < 60 }
  }

  // The presses that are kept are the ones that had been made by then.
  claim @press_ticks[..] == (old @press_ticks)[..@press_ticks.size]

  pearl = @way_back() else return false
  @wake = @wake_since(@bookmarks[pearl - 1])
  @bookmarks.truncate(pearl)
  @dive = @bookmarks[pearl - 1]
  @track.truncate(@dive.ticks + 1)
  @press_ticks.truncate(@dive.presses)
  @spare = 0.0
  @times_wound_back += 1
  true
}

fn Session.wake_since(self, mark: Dive) -> Wake {
  presses = @press_ticks[mark.presses..].map(tick => @track[tick])
  var wake = Wake { tick: mark.ticks, track: @track[mark.ticks..], presses }
  if @is_just_wound_back() and @wake is some(ahead) {
    wake.track.extend(ahead.track[1..])
    wake.presses.extend(ahead.presses)
  }

  wake
}

// Swims as many whole ticks as fit in the time, and says what happened.
pub fn Session.run(edit self, seconds: F64) -> List<Event> {
  require 0.0 <= seconds <= 1e6

  spec presses = if old @helm == :pilot { old @chart.route.presses } else { [] }
  claim identical(
    some(@dive),
    played(old @dive, old @chart.reef(), presses, @dive.ticks - old @dive.ticks),
  )

  claim @press_ticks == old @press_ticks

  // It keeps time to within a tick. So the longest run is well under a beat, and the valve is seen
  // in every chamber.
  claim @is_over() or (F64(@dive.ticks - old @dive.ticks) - seconds * 60.0).abs() <= 1.001
  claim if seconds <= longest_run { @dive.ticks - old @dive.ticks <= ticks_per_beat / 2 }

  var events = List<Event>()
  (whole, spare) = ticks_due(@spare, seconds)
  for done in 0..whole {
    invariant identical(@chart, old @chart) and @helm == old @helm
    invariant @times_wound_back == old @times_wound_back and @press_ticks == old @press_ticks
    invariant @dive.ticks == old @dive.ticks + done
    invariant identical(some(@dive), played(old @dive, old @chart.reef(), presses, done))
    invariant if @helm == :player { is_left_alone(old @dive, @dive) }

    if @is_over() { break }
    @tick(edit events)
  }

  @spare = if @is_over() { 0.0 } else { spare }
  events
}

// However its time was cut into frames, hurried or not, a dive depends only on its presses.
pub proof fn pace_changes_nothing(a: Session, b: Session) {
  require identical(a.chart, b.chart), a.helm == b.helm, a.dive.ticks == b.dive.ticks
  require a.press_ticks == b.press_ticks, a.times_wound_back == b.times_wound_back
  claim identical(a.dive, b.dive) and a.is_over() == b.is_over() and a.score() == b.score()
}

// The whole ticks that are due after this much more time, and the part of one that's left over.
fn ticks_due(spare: F64, seconds: F64) -> (Int, F64) {
  require 0.0 <= spare <= 1.0, 0.0 <= seconds <= 1e6
  claim result.0 >= 0 and 0.0 <= result.1 <= 1.0
  claim (F64(result.0) - seconds * 60.0).abs() <= 1.001
  claim if seconds <= longest_run { result.0 <= ticks_per_beat / 2 }

  due = spare + seconds * F64(ticks_per_second)
  (due.floor().to_int_clamped(), due - due.floor())
}

// Nothing has been pressed, each chamber holds what it did, and any new ones are empty.
spec fn is_left_alone(before: Dive, after: Dive) -> Bool {
  grown = after.shell.fills.size - before.shell.fills.size
  after.presses == before.presses and grown >= 0 and every place, fill in after.shell.fills {
    fill == if place < grown { :empty } else { before.shell.fills[place - grown] }
  }
}

fn Session.tick(edit self, edit events: List<Event>) {
  spec presses = if old @helm == :pilot { old @chart.route.presses } else { [] }
  claim identical(some(@dive), played(old @dive, old @chart.reef(), presses, 1))
  claim @dive.ticks == old @dive.ticks + 1
  claim identical(self, Session { ..old self, dive: @dive, track: @track, bookmarks: @bookmarks })
  claim if @helm == :player { is_left_alone(old @dive, @dive) }

  // A bookmark is made on the very tick of its catch.
  claim if @helm == :player
      and @dive.fates == old @dive.fates + [Fate.caught]
      and not (old @dive).has_missed() {
    identical(@bookmarks, old @bookmarks + [@dive])
  } else {
    identical(@bookmarks, old @bookmarks)
  }

  if @helm == :pilot and @chart.route.presses.has(@dive.ticks) {
    events.push(work_valve(edit @dive))
  }

  if @dive.ticks % ticks_per_pulse == 0 { events.push(:pulse) }

  (pearl, scrapes) = (@dive.fates.size, @dive.scrapes)
  @dive.advance(@chart.reef())
  @track.push(@dive.body.position)
  if @helm == :player and @dive.fates.size > pearl and not @dive.has_missed() {
    @bookmarks.push(@dive)
  }

  if @dive.shell.dwell == 0 { events.push(:beat) }
  if @dive.scrapes > scrapes { events.push(:scraped) }
  match @dive.fates.get(pearl) {
    some(:caught) => events.push(:caught(@chart.reef().pearls[pearl]))
    some(:missed) => events.push(:missed)
    none => {}
  }
}

// Where to draw the shell, which is between two ticks on a screen that has a rate of its own.
pub fn Session.position(self) -> Vector {
  before = @track[max(@track.size - 2, 0)]
  before + (@dive.body.position - before) * @spare
}
