// The windows that the page is tested in.
import test_tabs { BrowserTab, open_blank_tab }

pub type Screen = (Int, Int)

// Every frame of a wait is painted, and that's far quicker in a tiny window. So a test that swims
// for long does it in this one, and takes a larger one only to look.
pub const tiny = (320, 200)

pub fn shrink(tab: BrowserTab) { tab.resize(tiny.0, tiny.1) }

// On this one, a unit of the sea is one pixel.
pub const laptop = (1280, 800)

// From the smallest up, both ways round, and on each side of the widths where the layout changes.
pub const screens = [
  (320, 568),
  (320, 800),
  (360, 740),
  (375, 667),
  (390, 844),
  (561, 568),
  (568, 320),
  (640, 568),
  (701, 568),
  (740, 360),
  (768, 1024),
  (901, 568),
  (1280, 800),
]

// Gives the browser a touch screen, as a phone has. It has to come before the test's first page.
pub fn use_a_touch_screen() { open_blank_tab().add_touch_screen() }
