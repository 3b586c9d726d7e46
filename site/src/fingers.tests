// Several fingers at once: which of them press the valve, and which tap a button.
import random
import test_tabs { css, wait }
import ./testing/screens { laptop, shrink, use_a_touch_screen }
import ./testing/steps { dive_into, expect_get_ready, finger_on, tap_beside }
import ./testing/twin { after_a_miss }
import ./testing/words { counts, dialogs, is_hurrying, is_lit, order }

with test_tabs

test "two fingers that land together are one press, and a later finger is another" {
  tab = dive_into(:arches)
  expect order(tab) == "Drain 7"
  tab.finger_down(css("#sea"), 500.0, 300.0, finger: 1)
  tab.finger_down(css("#sea"), 560.0, 300.0, finger: 2)
  expect order(tab) == "Flood 7" and counts(tab) == ["1 par 10", "0"]
  tab.finger_up(finger: 2)
  wait(300ms)
  tab.finger_down(css("#sea"), 560.0, 300.0, finger: 2)
  expect counts(tab) == ["2 par 10", "0"]
}

test "fingers that land together are one press, even if one of them is on the way back" {
  set_time_limit(120s)
  use_a_touch_screen()
  tab = dive_into(:arches, (568, 320))
  finger_on(tab, "Press the valve")
  tap_beside(tab, "Back to the start")
  tab.finger_up()
  expect counts(tab)[0] == "1 par 10"
}

test "in any run of fingers and clicks, all press but a finger just after one that pressed" {
  set_time_limit(180s)
  tab = dive_into(:arches, (320, 400))

  // The 100 ms are real time, which is then not the dive's own.
  tab.click("Pause")
  tab.click("Slow clockwork, with more time to press")
  tab.click("Resume")
  wait(400ms)

  // The run begins while the dive stands still, so its first fingers make no press.
  var rng = random.new(1), presses = 0, since_finger = 1h, down = Set<Int>()
  for step in 0..80 {
    is_early = step < 12
    gap = if is_early { 30ms } else { [0ms, 0ms, 30ms, 60ms, 99ms, 101ms, 300ms][rng.below(7)] }
    wait(gap)
    since_finger += gap

    finger = if is_early or rng.below(4) > 0 { some(1 + rng.below(3)) } else { none }
    target = css(["#sea", ".dial", ".order", ".gauges"][rng.below(4)])
    if finger is some(number) {
      if down.has(number) { tab.finger_up(finger: number) }
      down.add(number)
      finger_on(tab, target, finger: number, aside: -10.0 * F64(number))
    } else {
      tab.click(target)
    }

    if not tab.screen().contains("Get ready") and (finger is none or since_finger > 100ms) {
      presses += 1
      if finger is not none { since_finger = 0ms }
    }

    expect (step, counts(tab)[0]) == (step, "{presses} par 10")
  }
}

test "while a finger holds Hurry, another works Mute, Pause or the way back, once" {
  set_time_limit(180s)
  tab = after_a_miss().tab
  tab.resize(568, 320)
  for button in ["Mute", "Pause", "Back to pearl 2"] {
    finger_on(tab, "Hurry")
    finger_on(tab, button, finger: 2)
    expect is_lit(tab)
    tab.finger_up(finger: 2)
    if button == "Mute" { expect tab.is_visible("Unmute") and is_lit(tab) }
    tab.finger_up()
    if button == "Pause" {
      expect dialogs(tab) == ["Paused"]
      tab.click("Resume")
      wait(800ms)
    }
  }

  expect tab.is_visible("Back at pearl 2. Get ready.") and counts(tab) == ["4 par 10", "0"]

  // Beside F or the mouse, a tap is a click, and mustn't act twice.
  tab.key_down("f")
  tab.hover("Hurry")
  tab.pointer_down()
  finger_on(tab, "Unmute")
  tab.finger_up()
  expect tab.is_visible("Mute")
}

test "with a finger left on Hurry, another winds back twice, pauses and resumes" {
  set_time_limit(240s)
  use_a_touch_screen()
  tab = after_a_miss().tab
  tab.resize(320, 568)
  finger_on(tab, "Hurry")
  tap_beside(tab, "Back to pearl 2")
  tap_beside(tab, "Back to pearl 1")
  expect tab.is_visible("Back at pearl 1. Get ready.") and counts(tab)[0] == "2 par 10"
  tab.set_frame_rate(60)
  expect_get_ready(tab)
  tap_beside(tab, "Pause")
  expect dialogs(tab) == ["Paused"]
  tap_beside(tab, "Resume")
  expect_get_ready(tab, 600ms)
  expect not is_hurrying(tab) and counts(tab)[0] == "2 par 10"

  // It takes a fresh hold to hurry again.
  tab.finger_up()
  finger_on(tab, "Hurry")
  expect is_hurrying(tab)
}

const slow = "Slow clockwork, with more time to press"

// This goes through the dive, the pause, the help, the results and the menu. "…" lets a dive
// finish.
const tour: List<Text> = [
  "Mute", "Unmute", "Press the valve", "Pause", "Sound", slow, slow, "How it works", "Got it",
  "Back to pearl 2", "Back to pearl 1", "Pause", "Resume", "…", "Back to pearl 1", "…",
  "Watch the pilot", "Pause", "Start over", "…", "Dive again", "Pause", "All reefs",
  "Dive into Kelp Gardens",
]

// What the page shows after each tap of the tour, with a finger left on `resting` all the while.
fn seen_on_tour(resting: Str?) -> List<Text> {
  tab = after_a_miss().tab
  tab.resize(laptop.0, laptop.1)
  if resting is some(target) { finger_on(tab, target) }
  var seen = List<Text>()
  for control in tour {
    if control == "…" {
      shrink(tab)
      tab.key_down("f")
      wait(38s)
      tab.key_up("f")
      tab.resize(laptop.0, laptop.1)
      continue
    }

    tap_beside(tab, control)

    // The resting finger lights Hurry until its hold ends.
    screen = tab.screen().replace("[Hurry, on]", "[Hurry]")
    seen.push("{control}: {tab.count(css(":checked"))} on, {screen}")
  }

  tab.store(:local, "nautilus-settings", "\{}")
  tab.store(:local, "nautilus-logbook", "\{}")
  tab.close()
  seen
}

test "beside a finger that stays on Hurry, a tap on any control does just what it does alone" {
  set_time_limit(400s)
  use_a_touch_screen()
  expect seen_on_tour("Hurry") == seen_on_tour(none)
}

test "a tap works once, whichever finger lands or lifts first, and wherever the other one rests" {
  set_time_limit(240s)
  use_a_touch_screen()
  tab = dive_into(:arches, (568, 320))
  for resting in ["Hurry", "Press the valve"] {
    for (does_tap_land_first, first_up) in [(false, 1), (false, 2), (true, 1), (true, 2)] {
      (before, after) = if tab.is_visible("Mute") { ("Mute", "Unmute") } else { ("Unmute", "Mute") }
      finger_on(tab, if does_tap_land_first { before } else { resting })
      wait(200ms)
      finger_on(tab, if does_tap_land_first { resting } else { before }, finger: 2)
      tab.finger_up(finger: first_up)
      tab.finger_up(finger: 3 - first_up)
      expect tab.is_visible(after)

      // Once they've both lifted, a tap is the browser's to click again.
      tab.tap(after)
      expect tab.is_visible(before)
    }
  }

  expect counts(tab)[0] == "4 par 10"
}

test "a finger that slides off a button, or lifts from one that it didn't land on, is no tap" {
  set_time_limit(120s)
  use_a_touch_screen()
  tab = dive_into(:arches, (568, 320))
  finger_on(tab, "Hurry")
  finger_on(tab, "Pause", finger: 2)
  tab.finger_move("Pause", -100.0, 100.0, finger: 2)
  tab.finger_up(finger: 2)
  expect dialogs(tab).is_empty()

  tap_beside(tab, "Pause")
  tab.finger_move("Resume", 20.0, 20.0)
  tab.finger_up()
  expect dialogs(tab) == ["Paused"]
}
