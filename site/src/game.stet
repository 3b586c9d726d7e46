// The page's state, and everything that changes it.
import storage
import ./paint/nautilus { Pose }
import ./rules/advice { Advice, advise }
import ./rules/chart { Chart }
import ./rules/forecast { Forecast }
import ./rules/logbook { Logbook }
import ./rules/session { Event, Helm, Session, longest_run }
import ./rules/waters { Waters, uncharted_reefs }
import ./scenery { Scenery }
import ./settings
import ./sound

// A frame that takes longer than this, in real seconds, slows the game and doesn't skip a chamber.
const longest_frame = 0.1

// "Get ready" lasts this long before a dive, so the second half of a double click is no press.
const get_ready_seconds = 1.2

// The results wait this long, so a press that was meant for the valve doesn't work their buttons.
const stopping_seconds = 1.0

// In the first reef, time slows to this pace while the advice is to press.
const coached_pace = 0.3
const slow_pace = 0.6
const hurried_pace = 4.0

// The pilot swims behind the menu.
pub type Phase =
  | menu
  | getting_ready(seconds_left: F64)
  | swimming
  | paused
  | stopping(seconds_left: F64)
  | finished

// Something that the player is holding down, to hurry.
pub type Hold = key | finger(id: Int) | mouse_or_pen(id: Int)

pub live logbook = storage.slot("nautilus-logbook", Logbook {})

pub var phase = Phase.menu
pub var session = Session(usual_chart(:lagoon), :pilot)
pub var scenery = Scenery(@session)
var holds = Set<Hold>()

pub live is_hurrying = @phase == :swimming and not @holds.is_empty()
pub live is_finger_holding = @holds.any(hold => hold is :finger(_))

pub live forecast = Forecast(@session.dive, @session.chart.reef(), @session.chart.waters.sight)

// There's advice only for a player who is swimming in a guided reef.
pub live advice: Advice? = if is_steering() and @session.chart.waters.is_guided() {
  advise(@session.dive, @session.chart.reef(), @forecast)
} else {
  none
}

fn is_steering() -> Bool { @phase == :swimming and @session.helm == :player }

pub fn pose() -> Pose {
  shell = @session.dive.shell
  favored = match @advice {
    some(:wait_for(chamber)) => some(chamber)
    some(given) if given.urges_press() => some(shell.number_of(shell.valve))
    else => none
  }

  Pose { time: @scenery.time, newness: @scenery.newness, favored }
}

fn usual_chart(waters: Waters) -> Frozen<Chart> { Frozen.of(Chart.survey(waters, waters.seed)) }

// This is a port so that a test can choose its uncharted reef.
pub port Atlas {
  pick_reef() -> Int
}

pub data RandomAtlas {}

pub RandomAtlas is Atlas {
  fn pick_reef(self) -> Int { 1 + Random.below(uncharted_reefs) }
}

pub fn dive_into(waters: Waters) {
  seed = if waters == :uncharted { Atlas.pick_reef() } else { waters.seed }
  begin(Frozen.of(Chart.survey(waters, seed)), :player)
}

// Swims the present reef again from its start.
pub fn start_over(helm: Helm) { begin(@session.chart, helm) }

fn begin(chart: Frozen<Chart>, helm: Helm) {
  claim @holds.is_empty()

  sound.wake()
  load(chart, helm)
  interrupt(:getting_ready(get_ready_seconds))
}

// Takes a player's dive back to its last pearl, or starts it over if there's none to go back to.
pub fn wind_back() {
  claim never uses Session.press
  claim Session.wind_back.calls.size <= 1
  claim if Session.wind_back called { @holds.is_empty() }

  if @session.helm == :pilot { return }

  if @session.wind_back() {
    @scenery = Scenery(@session)
    interrupt(:getting_ready(get_ready_seconds))
  } else {
    start_over(:player)
  }
}

pub fn show_menu() {
  load(@session.chart, :pilot)
  interrupt(:menu)
}

fn load(chart: Frozen<Chart>, helm: Helm) {
  @session = Session(chart, helm)
  @scenery = Scenery(@session)
}

// Whatever stops a dive also ends its holds, so it takes a fresh one to hurry again.
fn interrupt(next: Phase) {
  claim @holds.is_empty()

  @phase = next
  @holds.clear()
}

pub fn pause() {
  claim if old @phase is :swimming | :getting_ready(_) { @holds.is_empty() }

  if @phase is :swimming | :getting_ready(_) { interrupt(:paused) }
}

pub fn resume() {
  if @phase == :paused { @phase = :getting_ready(get_ready_seconds / 2.0) }
}

pub fn hurry(hold: Hold) {
  spec is_diving = old @phase is :swimming | :getting_ready(_)
  claim every other: Hold {
    @holds.has(other) == ((old @holds).has(other) or (is_diving and other == hold))
  }

  claim never uses Session.press
  claim identical(@phase, old @phase)

  if @phase is :swimming | :getting_ready(_) { @holds.add(hold) }
}

pub fn let_go(hold: Hold) {
  claim every other: Hold {
    @holds.has(other) == ((old @holds).has(other) and other != hold)
  }

  claim never uses Session.press
  claim identical(@phase, old @phase)

  @holds.swap_remove(hold)
}

// Returns false if the dive takes no presses just now.
pub fn press() -> Bool {
  claim Session.press.calls.size <= 1
  claim result == Session.press returned some(_)

  if not is_steering() { return false }
  announce(@session.press() else return false)
  true
}

fn announce(event: Event) {
  @scenery.notice(event, @session)
  if settings.has_sound and @phase != :menu { sound.play(event, @session.dive.shell) }
}

task pause_when_left {
  loop {
    await Window.wait_for(["blur", "visibilitychange"])
    pause()
  }
}

task run_clock {
  var last_frame = await Window.next_frame()
  loop {
    now = await Window.next_frame()
    run_frame(((now - last_frame) / 1000.0).clamp(0.0, longest_frame))
    last_frame = now
  }
}

fn run_frame(seconds: F64) {
  claim never uses Session.press
  claim never uses Session.wind_back

  // A hold doesn't shorten the time that a dive stands still.
  claim if old @phase is :getting_ready(left) and left > seconds {
    identical(@phase, Phase.getting_ready(left - seconds))
  }

  claim if old @phase is :stopping(left) and left > seconds {
    identical(@phase, Phase.stopping(left - seconds))
  }

  match @phase {
    :menu => show_off(seconds)
    :getting_ready(left) => {
      @scenery.run(seconds, @session)
      @phase = if left > seconds { :getting_ready(left - seconds) } else { :swimming }
    }
    :swimming => {
      swim_at_pace(seconds)
      if @session.is_over() { finish() }
    }
    :paused => {}
    :stopping(left) => {
      @scenery.run(seconds, @session)
      @phase = if left > seconds { :stopping(left - seconds) } else { :finished }
    }
    :finished => @scenery.run(seconds, @session)
  }
}

fn swim_at_pace(seconds: F64) {
  require 0.0 <= seconds <= longest_frame

  spec is_held = old @phase == :swimming and not old @holds.is_empty()
  claim old @is_hurrying == is_held
  claim Session.run.calls.size == 1
  claim before Session.run(_, given) {
    if is_held { given == min(seconds * 4.0, 0.2) } else { given <= seconds }
  }

  // On a very slow screen, seeing the valve in every chamber comes before hurrying.
  swim(min(seconds * pace(), longest_run))
}

fn pace() -> F64 {
  if @is_hurrying { return hurried_pace }

  is_coached = @session.chart.waters == :lagoon and @advice is some(advice) and advice.urges_press()
  if is_coached { coached_pace } else if settings.is_slow { slow_pace } else { 1.0 }
}

fn swim(seconds: F64) {
  for event in @session.run(seconds) { announce(event) }
  @scenery.run(seconds, @session)
}

// Behind the menu, the pilot tours the reefs in turn.
fn show_off(seconds: F64) {
  if Window.matches_media("(prefers-reduced-motion: reduce)") { return }

  swim(seconds)
  if @session.is_over() { load(usual_chart(@session.chart.waters.next()), :pilot) }
}

fn finish() {
  claim interrupt called

  interrupt(:stopping(stopping_seconds))
  if @session.helm == :pilot { return }

  (waters, score) = (@session.chart.waters, @session.score())
  @logbook.change(it => it.record(waters, score))
}
