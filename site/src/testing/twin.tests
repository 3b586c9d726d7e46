// A dive on the page, and the same dive in the test, which then knows what the page should show.
import page { Rect }
import test_tabs { BrowserTab, TestColor, css, wait }
import ../paint/camera { Camera }
import ../rules/advice { advise }
import ../rules/chart { Chart }
import ../rules/forecast { Forecast }
import ../rules/session { Session }
import ../rules/vector { Vector }
import ../rules/waters { Waters }
import ../scenery { Scenery }
import ./pixels { lane_of, ring_color, ring_points }
import ./screens { Screen, laptop, shrink }
import ./steps { dive_into }
import ./words { order }

pub type Twin {
  pub readonly tab: BrowserTab,
  pub readonly session: Session,
  scenery: Scenery,
  // The size of the window that it's looked at in.
  screen: Screen,
  lane: Rect,
  // How far the page is behind. One long wait is much quicker than many short ones.
  lead: Duration = 0ms,
}

// The grotto has all eight pearls, dark water, and no guide to change the pace. An uncharted reef
// needs its `number`, and a FixedAtlas that gives the page the same one.
pub fn Twin.new(waters: Waters = :grotto, screen: Screen = laptop, number: Int? = none) -> Twin {
  session = Session(Frozen.of(Chart.survey(waters, number else waters.seed)), :player)
  tab = dive_into(waters)
  tab.resize(screen.0, screen.1)
  var twin = Twin { tab, session, scenery: Scenery(session), screen, lane: lane_of(tab) }
  shrink(twin.tab)

  // The two are set in step by the frame on which the valve first moves.
  while order(twin.tab) == "Drain 7" { wait(100ms) }
  while twin.session.dive.shell.valve == 0 { twin.run_frame() }
  twin.lead = 0ms
  twin
}

pub fn Twin.run_frame(edit self, length: Duration = 100ms) {
  is_coached = @session.chart.waters == :lagoon and @is_urged()
  seconds = F64(length.ms()) / 1000.0 * if is_coached { 0.3 } else { 1.0 }
  for event in @session.run(seconds) { @scenery.notice(event, @session) }
  @scenery.run(seconds, @session)
  @lead += length
}

// Stops a little way into the tick, where rounding can't set the page and the twin apart.
pub fn Twin.swim_to(edit self, tick: Int) {
  while @session.dive.ticks < tick and not @session.is_over() {
    @run_frame(if @session.dive.ticks + 7 < tick { 100ms } else { 1ms })
  }

  @run_frame(5ms)
  @wait_for_page()
}

pub fn Twin.swim_to_the_results(edit self) {
  @swim_to(9000)
  wait(1300ms)
}

// Holds F for this much real time. A frame has to be within 50 ms to be hurried in full.
pub fn Twin.hurry_for(edit self, time: Duration) {
  @wait_for_page()
  @tab.set_frame_rate(60)
  @tab.key_down("f")
  wait(time)
  @tab.key_up("f")
  @tab.set_frame_rate(10)
  for _ in 0..4 { @run_frame(time) }
  @lead = 0ms
  @wait_for_page()
}

pub fn Twin.press_on(edit self, ticks: [Int]) {
  for tick in ticks {
    @swim_to(tick)
    @press()
  }
}

pub fn Twin.press_z(edit self) {
  @tab.press("z")
  @wind_back()
}

pub fn Twin.press_r(edit self) {
  @tab.press("r")
  @start_over()
}

// These two do to the twin what the test has just done to the page, by a key or a button.
pub fn Twin.wind_back(edit self) {
  if @session.wind_back() { @scenery = Scenery(@session) } else { @start_over() }
}

pub fn Twin.start_over(edit self) {
  @session = Session(@session.chart, :player)
  @scenery = Scenery(@session)
}

pub fn Twin.wait_until_moving(self) {
  while @tab.screen().contains("Get ready") { wait(100ms) }
}

fn Twin.wait_for_page(edit self) {
  if @lead > 0ms { wait(@lead) }
  @lead = 0ms
  shell = @session.dive.shell
  verb = if shell.fills[shell.valve] == :full { "Drain" } else { "Flood" }
  expect order(@tab) == "{verb} {shell.fills.size - shell.valve}"
}

// Runs one frame in the full window, which is otherwise kept tiny.
pub fn Twin.look(edit self, at: fn(Twin), pixel_ratio: F64 = 1.0) {
  @wait_for_page()
  @tab.resize(@screen.0, @screen.1, pixel_ratio: pixel_ratio)
  @run_frame()
  @wait_for_page()
  at(self)
  shrink(@tab)
}

// The same for a dive that's standing still.
pub fn Twin.look_while_still(self, at: fn(Twin)) {
  @tab.resize(@screen.0, @screen.1)
  wait(100ms)
  at(self)
  shrink(@tab)
}

pub fn Twin.press(edit self) {
  @wait_for_page()
  @tab.press("space")
  if @session.press() is some(event) { @scenery.notice(event, @session) }
}

pub fn Twin.forecast(self) -> Forecast {
  Forecast(@session.dive, @session.chart.reef(), @session.chart.waters.sight)
}

// This is true on one frame of each beat.
pub fn Twin.is_mid_beat(self) -> Bool { 12 <= @session.dive.shell.dwell < 18 }

pub fn Twin.is_time_to_press(self) -> Bool { @is_mid_beat() and @is_urged() }

fn Twin.is_urged(self) -> Bool {
  advise(@session.dive, @session.chart.reef(), @forecast()) is :press_now | :close_in
}

pub fn Twin.is_growing(self) -> Bool { @scenery.newness > 0.0 }

pub fn Twin.camera(self) -> Camera {
  screen = Vector { x: F64(@screen.0), y: F64(@screen.1) }
  Camera(screen, @lane, @scenery.focus, @session.position(), @session.dive.radius())
}

// Whether the ring shows at this radius. Its bright line is about 2 units wide, so this sees even
// one pearl's growth.
pub fn Twin.has_ring(self, radius: F64) -> Bool {
  (center, tilt) = (@session.position(), @session.dive.body.tilt)
  ring_points.all(point => @in_sea(center + point.turned(tilt) * radius) == ring_color)
}

pub fn Twin.in_sea(self, point: Vector) -> TestColor {
  pixel = @camera().on_screen(point)
  @tab.color_at(css("#sea"), pixel.x, pixel.y)
}

// The pilot's presses in Rose Arches.
pub const pilots_presses = [266, 406, 798, 994, 1498, 2002, 2282, 2590, 3206, 3430]

// The pilot's first four presses catch two pearls, and by 33 s the third has been missed.
pub fn after_a_miss(screen: Screen = laptop) -> Twin {
  var twin = Twin(:arches, screen: screen)
  twin.press_on(pilots_presses[..4])
  twin.swim_to(1980)
  twin
}
