// Opening the page, and playing it.
import test_tabs { BrowserTab, open_tab, wait }
import ../game { Atlas }
import ../rules/waters { Waters }
import ./screens { Screen }

// A test is quicker with few pixels and few frames.
const usual_screen = (900, 560)
const usual_frame_rate = 10

pub fn open_menu(
  screen: Screen = usual_screen,
  frame_rate: Int = usual_frame_rate,
  pixel_ratio: F64 = 1.0,
) -> BrowserTab {
  tab = open_tab("/")
  tab.resize(screen.0, screen.1, pixel_ratio: pixel_ratio)
  tab.set_frame_rate(frame_rate)
  tab
}

// Opens the page, chooses a reef, and returns `after` this long. "Get ready" lasts 1200 ms, so the
// dive has usually just begun to move.
pub fn dive_into(
  waters: Waters,
  screen: Screen = usual_screen,
  after: Duration = 1400ms,
  frame_rate: Int = usual_frame_rate,
  pixel_ratio: F64 = 1.0,
) -> BrowserTab {
  tab = open_menu(screen, frame_rate, pixel_ratio)
  tab.click("Dive into {waters.title}")
  if after > 0ms { wait(after) }
  tab
}

// Expects "Get ready" to last this long from now, and returns on the frame when it goes. It needs
// 60 frames a second.
pub fn expect_get_ready(tab: BrowserTab, stillness: Duration = 1200ms) {
  wait(stillness - 40ms)
  expect tab.screen().contains("Get ready")
  for _ in 0..8 {
    wait(10ms)
    if not tab.screen().contains("Get ready") { return }
  }

  panic("the dive didn't start")
}

// Puts a finger on the middle of a control, or so far `aside` of it, until `tab.finger_up`.
pub fn finger_on(tab: BrowserTab, target: Str, finger: Int = 1, aside: F64 = 0.0) {
  box = tab.bounding_box(target)
  tab.finger_down(target, box.width / 2.0 + aside, box.height / 2.0, finger: finger)
}

// Taps with a second finger, and leaves the first where it is.
pub fn tap_beside(tab: BrowserTab, target: Str) {
  finger_on(tab, target, finger: 2)
  tab.finger_up(finger: 2)
}

// Makes Uncharted the reef with this number.
pub data FixedAtlas { number: Int }

pub FixedAtlas is Atlas {
  fn pick_reef(self) -> Int { @number }
}
