import test_tabs { BoundingBox, BrowserTab, css, wait }
import ../testing/pixels { color_at, lane_of }
import ../testing/screens { laptop, shrink }
import ../testing/steps { dive_into, open_menu }
import ../testing/twin { Twin }

with test_tabs

// Whether the marker's tip is at this height of the right edge.
fn is_marked(tab: BrowserTab, width: F64, y: F64) -> Bool {
  color_at(tab, "#sea", Vector { x: width - 5.0, y }) == "#f0cfe8"
}

// The height of the marker's middle, wherever it is on the right edge.
fn marker(tab: BrowserTab) -> F64? {
  box = tab.bounding_box(css("#sea"))
  heights = List
    .filled_by(box.height.to_int_clamped(0, 2000) / 2, i => 2.0 * F64(i))
    .filter(y => is_marked(tab, box.width, y))
  (try heights.first() + try heights.last()) / 2.0
}

// Whether a pearl's white middle shows at this height, in the right half of the screen.
fn has_pearl(tab: BrowserTab, y: F64) -> Bool {
  width = tab.bounding_box(css("#sea")).width
  List.filled_by(width.to_int_clamped(0, 2000) / 4, i => width - 1.0 - 2.0 * F64(i)).any(x => {
    [y - 2.0, y].all(height => color_at(tab, "#sea", Vector { x, y: height }) == "#ffffff")
  })
}

test "on an upright phone, the first pearl is marked at the edge until it's in sight" {
  set_time_limit(120s)
  tab = dive_into(:arches, (390, 800), after: 200ms)
  expect marker(tab) is some(y) and y.is_near(264.0, 1.5)
  expect not has_pearl(tab, 264.0)
  wait(5s)
  expect has_pearl(tab, 264.0) and marker(tab) is none
}

test "on a laptop, the first pearl is in sight from the start, and isn't marked" {
  set_time_limit(120s)
  tab = dive_into(:arches, laptop, after: 200ms)
  expect has_pearl(tab, 339.0) and marker(tab) is none
}

// Expects the next pearl to be marked just if it's past the edge, and says whether it was.
fn read_marker(twin: Twin) -> Bool {
  camera = twin.camera()
  width = camera.size.x * camera.scale
  pearl = twin.session.dive.next_pearl(twin.session.chart.reef()) else return false
  pixel = camera.on_screen(pearl)
  expect is_marked(twin.tab, width, pixel.y) == (pixel.x > width)
  pixel.x > width
}

test "all through a dive, the next pearl is marked at its depth just while it's past the edge" {
  set_time_limit(300s)
  (screen, is_steered) = each(((390, 800), true), ((320, 568), false), ((575, 400), true))
  var twin = Twin(:vents, screen), marked = Set<Int>(), latest = -1
  while twin.session.dive.next_pearl(twin.session.chart.reef()) is some(pearl) {
    // It looks as each pearl becomes the next, and on the frames when that crosses the edge.
    is_new = twin.session.dive.fates.size != latest
    latest = twin.session.dive.fates.size
    if is_new or -5.0 < pearl.x - twin.camera().right() < 18.0 {
      twin.look(it => if read_marker(it) { marked.add(latest) })
    } else {
      twin.run_frame()
    }

    if is_steered and twin.is_time_to_press() { twin.press() }
  }

  // At least one of these came after a catch or a miss.
  expect marked.size >= 2
}

test "the pilot's dive has the marker, but not behind the menu" {
  set_time_limit(180s)

  // The menu opens on the start of the same dive.
  tab = open_menu((390, 800))
  wait(200ms)
  expect marker(tab) is none
  tab.click("Dive into Glass Lagoon")
  shrink(tab)
  wait(55s)
  tab.click("Watch the pilot")
  tab.resize(390, 800)
  wait(200ms)
  expect marker(tab) is not none
}

test "on an upright phone, nothing covers the marker at any depth that a pearl can have" {
  (width, height) = each((320, 568), (360, 640), (390, 800))
  tab = dive_into(:arches, (width, height), after: 0ms)
  (screen, lane) = (Vector { x: F64(width), y: F64(height) }, lane_of(tab))
  covers = tab.bounding_boxes(css(".hud > *, .message p, .instruments, .hurry"))
  for shell in [Vector { y: 14.0 }, Vector { y: 400.0 }, Vector { y: 822.0 }] {
    for depth in 90..=670 by 10 {
      pearl = Vector { y: F64(depth) }
      y = Camera(screen, lane, (shell + pearl) / 2.0, shell, 44.0).on_screen(pearl).y
      mark = BoundingBox { x: screen.x - 23.0, y: y - 12.0, width: 23.0, height: 24.0 }
      expect 12.0 < y < screen.y - 12.0 and not covers.any(box => box.overlaps(mark))
    }
  }
}
