// What presses the valve, and what doesn't. A key that's held down is in keys.tests, and several
// fingers at once are in fingers.tests.
import test_tabs { css, wait }
import ./testing/screens { laptop, use_a_touch_screen }
import ./testing/steps { dive_into, open_menu }
import ./testing/words { counts, order }

with test_tabs

test "each way of pressing is one press, of the chamber that the valve is in" {
  set_time_limit(120s)
  tab = dive_into(:arches)
  expect order(tab) == "Drain 7"
  match each("space", "enter", "sea", "dial", "order") {
    "sea" => tab.click(css("#sea"))
    "order" => tab.click(css(".order"))
    "dial" => tab.click("Press the valve")
    key => tab.press(key)
  }

  expect order(tab) == "Flood 7" and counts(tab) == ["1 par 10", "0"]
  wait(500ms)
  expect order(tab) == "Flood 6"
}

test "a tap on a phone is one press" {
  use_a_touch_screen()
  tab = open_menu((390, 800))
  tab.tap("Dive into Rose Arches")
  wait(1400ms)
  tab.tap("Press the valve")
  expect order(tab) == "Flood 7" and counts(tab) == ["1 par 10", "0"]
}

test "Space presses the valve even when the Pause button has the focus" {
  tab = dive_into(:lagoon)
  tab.focus("Pause")
  tab.press("space")
  expect counts(tab) == ["1 par 7", "0"] and not tab.is_visible("Resume")
}

test "no other key presses the valve" {
  tab = dive_into(:arches)
  for key in ["a", "m", "up", "down", "left", "right", "shift", "7", "tab"] { tab.press(key) }
  expect order(tab) == "Drain 7" and counts(tab) == ["0 par 10", "0"]
}

test "a right click is no press, and nor is the second half of a double click on a reef" {
  tab = open_menu(laptop)
  tab.double_click("Dive into Glass Lagoon")
  wait(1400ms)
  for target in ["#sea", ".dial", ".order", ".gauges"] {
    tab.right_click(css(target))
    expect counts(tab) == ["0 par 7", "0"]
  }
}

test "a pointer that's held down is one press, made as it goes down" {
  tab = dive_into(:arches)
  tab.hover(css(each("#sea", ".dial")))
  tab.pointer_down()
  expect order(tab) == "Flood 7" and counts(tab) == ["1 par 10", "0"]
  wait(500ms)
  tab.pointer_up()
  expect order(tab) == "Flood 6" and counts(tab) == ["1 par 10", "0"]
}

test "two mouse clicks that are 50 ms apart are two presses" {
  tab = dive_into(:arches)
  tab.click(css("#sea"))
  wait(50ms)
  tab.click(css("#sea"))
  expect counts(tab) == ["2 par 10", "0"]
}

test "with Ctrl or Alt held no key or click is a press, and with Shift it is" {
  tab = dive_into(:arches)
  expect tab.is_focused("Press the valve")
  for keys in ["ctrl+space", "alt+space", "ctrl+enter"] { tab.press(keys) }
  tab.key_down("ctrl")
  tab.click(css("#sea"))
  tab.key_up("ctrl")
  expect counts(tab) == ["0 par 10", "0"]
  tab.press("shift+space")
  expect counts(tab) == ["1 par 10", "0"]
}

// A test's finger carries no held keys, so taps are left to the claim.
test "every key and click presses with Shift held, and none with Ctrl, Alt or Command" {
  set_time_limit(180s)
  tab = dive_into(:arches, (320, 400))
  var presses = 0
  for held in ["ctrl", "alt", "meta", "ctrl shift", "alt shift", "meta shift", "shift"] {
    for key in held.split(' ') { tab.key_down(key) }
    for way in ["space", "enter", "#sea", ".dial", ".order"] {
      tab.focus("Press the valve")
      if way is "space" | "enter" { tab.press(way) } else { tab.click(css(way)) }
      if held == "shift" { presses += 1 }
      expect "{held} {way}: {counts(tab)[0]}" == "{held} {way}: {presses} par 10"
    }

    for key in held.split(' ') { tab.key_up(key) }
  }
}

test "a dive stands still and takes no presses as it starts or resumes, and then does both" {
  set_time_limit(120s)
  (button, stillness) = each(("Start over", 1000ms), ("Resume", 400ms))
  tab = dive_into(:arches)
  tab.click("Pause")
  tab.click(button)
  wait(stillness)
  tab.press("space")
  tab.click(css("#sea"))
  tab.click("Press the valve")
  expect order(tab) == "Drain 7" and counts(tab) == ["0 par 10", "0"]
  wait(400ms)
  tab.press("space")
  expect order(tab) == "Flood 7" and counts(tab) == ["1 par 10", "0"]
}
