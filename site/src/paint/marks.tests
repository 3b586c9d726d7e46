import test_tabs { BrowserTab, css, open_tab, wait }
import ../playing { color_at }

with test_tabs

// Whether the marker's tip is at this height of the right edge.
fn is_marked(tab: BrowserTab, width: F64, y: F64) -> Bool {
  color_at(tab, "#sea", Vector { x: width - 5.0, y }) == "#f0cfe8"
}

// The height of the marker's middle, wherever it is on the right edge.
fn marker(tab: BrowserTab) -> F64? {
  box = tab.bounding_box(css("#sea"))
  heights = List
    .filled_by(box.height.to_int_clamped(0, 2000) / 2, i => 2.0 * F64(i))
    .filter(y => is_marked(tab, box.width, y))
  (try heights.first() + try heights.last()) / 2.0
}

// Whether a pearl's white middle shows at this height, in the right half of the screen.
fn has_pearl(tab: BrowserTab, y: F64) -> Bool {
  width = tab.bounding_box(css("#sea")).width
  List.filled_by(width.to_int_clamped(0, 2000) / 4, i => width - 1.0 - 2.0 * F64(i)).any(x => {
    [y - 2.0, y].all(height => color_at(tab, "#sea", Vector { x, y: height }) == "#ffffff")
  })
}

fn open_on(width: Int, height: Int) -> BrowserTab {
  tab = open_tab("/")
  tab.resize(width, height)
  tab.set_frame_rate(10)
  tab
}

test "on an upright phone, the first pearl is marked at the edge until it's in sight" {
  set_time_limit(120s)
  tab = open_on(390, 800)
  tab.click("Dive into Rose Arches")
  wait(200ms)
  expect marker(tab) is some(y) and y.is_near(221.0, 1.5)
  expect not has_pearl(tab, 221.0)
  wait(5s)
  expect has_pearl(tab, 221.0) and marker(tab) is none
}

test "on a laptop, the first pearl is in sight from the start, and isn't marked" {
  set_time_limit(120s)
  tab = open_on(1280, 800)
  tab.click("Dive into Rose Arches")
  wait(200ms)
  expect has_pearl(tab, 339.0) and marker(tab) is none
}
