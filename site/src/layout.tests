import test_tabs { BrowserTab, css, open_tab, wait }

with test_tabs

// Each of these is wholly on the screen, and none covers another.
fn expect_apart(tab: BrowserTab, selector: Str, width: Int, height: Int) {
  boxes = tab.bounding_boxes(css(selector))
  expect boxes.size >= 5
  for i, box in boxes {
    expect box.x >= 0.0 and box.x + box.width <= F64(width)
    expect box.y >= 0.0 and box.y + box.height <= F64(height)
    expect not boxes[..i].any(other => other.overlaps(box))
  }
}

test "the menu and the instruments fit a phone, a tablet and a laptop" {
  set_time_limit(120s)
  (width, height) = each((360, 740), (740, 360), (768, 1024), (1280, 720))
  tab = open_tab("/")
  tab.set_frame_rate(10)
  tab.resize(width, height)
  expect_apart(tab, "h1, .pitch, .reef", width, height)
  tab.click("Dive into Uncharted")
  wait(200ms)
  expect_apart(tab, ".plaque, [aria-label=Pause], .instruments, .message p", width, height)

  // The instruments are placed by their box, so nothing may spill out of it.
  box = tab.bounding_box(css(".instruments"))
  for part in tab.bounding_boxes(css(".instruments > *")) {
    expect box.x <= part.x and part.x + part.width <= box.x + box.width
  }
}

test "the dial is in the middle of a small phone's screen" {
  tab = open_tab("/")
  tab.set_frame_rate(10)
  tab.resize(320, 568)
  tab.click("Dive into Glass Lagoon")
  dial = tab.bounding_box(css(".dial"))
  expect (dial.x + dial.width / 2.0).is_near(160.0, 0.5)
}
