import test_tabs { BrowserTab, css, wait }
import ./rules/waters { Waters }
import ./testing/screens { screens, shrink, tiny, use_a_touch_screen }
import ./testing/steps { dive_into, open_menu }
import ./testing/twin { after_a_miss }

with test_tabs

// Each of these is wholly on the screen, and none covers another.
fn expect_apart(tab: BrowserTab, selector: Str, width: Int, height: Int, least: Int = 5) {
  boxes = tab.bounding_boxes(css(selector))
  expect boxes.size >= least
  for i, box in boxes {
    expect box.x >= 0.0 and box.x + box.width <= F64(width)
    expect box.y >= 0.0 and box.y + box.height <= F64(height)
    expect not boxes[..i].any(other => other.overlaps(box))
  }
}

test "the menu and the instruments fit a phone, a tablet and a laptop" {
  set_time_limit(120s)
  (width, height) = each((360, 740), (740, 360), (768, 1024), (1280, 720))
  tab = open_menu((width, height))
  expect_apart(tab, "h1, .pitch, .reef", width, height)
  tab.click("Dive into Uncharted")
  wait(200ms)
  expect_apart(tab, ".plaque, [aria-label=Pause], .instruments, .message p", width, height)

  // The instruments are placed by their box, so nothing may spill out of it.
  box = tab.bounding_box(css(".instruments"))
  for part in tab.bounding_boxes(css(".instruments > *")) {
    expect box.x <= part.x and part.x + part.width <= box.x + box.width
  }
}

test "the dial is in the middle of a small phone's screen" {
  tab = dive_into(:lagoon, (320, 568), after: 0ms)
  dial = tab.bounding_box(css(".dial"))
  expect (dial.x + dial.width / 2.0).is_near(160.0, 0.5)
}

fn expect_controls_fit(tab: BrowserTab, width: Int, height: Int, least: Int = 0) {
  expect tab.is_visible("Hurry") and tab.bounding_box("Hurry").height >= 44.0
  expect_apart(
    tab,
    ".hud > *, .back, .hurry, .dial, .gauges, .message p",
    width,
    height,
    least: least,
  )
  for button in tab.bounding_boxes(css(".back, .hurry")) {
    expect not button.overlaps(tab.bounding_box(css(".order")))
  }

  expect not tab.overflows_horizontally(css(".plaque, .back, .hurry"))
}

test "on any screen, each of a dive's controls is whole and clear of the others" {
  set_time_limit(240s)
  (waters, presses) = each((Waters.grotto, 15), (Waters.uncharted, 101))
  use_a_touch_screen()
  tab = dive_into(waters, tiny)
  for _ in 0..presses { tab.press("space") }

  // Resuming brings the longest message back.
  tab.press("escape")
  tab.click("Resume")
  for (width, height) in screens {
    tab.resize(width, height)
    expect tab.is_visible("Back to the start")
    expect_controls_fit(tab, width, height, least: 7)
  }
}

test "on any screen, so is each control of the pilot's dive" {
  set_time_limit(240s)
  tab = dive_into(:lagoon, tiny)
  wait(55s)
  tab.click("Watch the pilot")
  for (width, height) in screens {
    tab.resize(width, height)
    expect_controls_fit(tab, width, height, least: 6)
  }
}

// Nothing has to be scrolled to.
fn expect_dialog_fits(tab: BrowserTab) {
  for (width, height) in screens.filter(screen => screen.1 >= 568) {
    tab.resize(width, height)
    expect_apart(tab, "dialog :is(h2, button)", width, height)
    box = tab.bounding_box(css("dialog"))
    for part in tab.bounding_boxes(css("dialog :is(h2, button)")) {
      expect box.y < part.y and part.y + part.height < box.y + box.height
    }
  }

  shrink(tab)
}

test "on a touch screen, the pause and the results fit with a button to wind back" {
  set_time_limit(240s)
  use_a_touch_screen()
  var twin = after_a_miss()
  twin.tab.press("escape")
  expect_dialog_fits(twin.tab)
  twin.press_z()
  wait(50s)
  expect twin.tab.is_focused("Back to pearl 2")
  expect_dialog_fits(twin.tab)
}
