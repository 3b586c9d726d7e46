// Taps on the buttons while another finger is down.
import test_tabs { css, wait }
import ./testing/screens { laptop, shrink, use_a_touch_screen }
import ./testing/steps { dive_into, finger_on, tap_beside }
import ./testing/twin { after_a_miss }
import ./testing/words { counts, dialogs }

with test_tabs

const slow = "Slow clockwork, with more time to press"

// This goes through the dive, the pause, the help, the results and the menu. "…" lets a dive
// finish.
const tour: List<Text> = [
  "Mute", "Unmute", "Press the valve", "Pause", "Sound", slow, slow, "How it works", "Got it",
  "Back to pearl 2", "Back to pearl 1", "Pause", "Resume", "…", "Back to pearl 1", "…",
  "Watch the pilot", "Pause", "Start over", "…", "Dive again", "Pause", "All reefs",
  "Dive into Kelp Gardens",
]

// What the page shows after each tap of the tour, with a finger left on `resting` all the while.
fn seen_on_tour(resting: Str?) -> List<Text> {
  tab = after_a_miss().tab
  tab.resize(laptop.0, laptop.1)
  if resting is some(target) { finger_on(tab, target) }
  var seen = List<Text>()
  for control in tour {
    if control == "…" {
      shrink(tab)
      tab.key_down("f")
      wait(38s)
      tab.key_up("f")
      tab.resize(laptop.0, laptop.1)
      continue
    }

    tap_beside(tab, control)

    // The resting finger lights Hurry until its hold ends.
    screen = tab.screen().replace("[Hurry, on]", "[Hurry]")
    seen.push("{control}: {tab.count(css(":checked"))} on, {screen}")
  }

  tab.store(:local, "nautilus-settings", "\{}")
  tab.store(:local, "nautilus-logbook", "\{}")
  tab.close()
  seen
}

test "beside a finger that stays on Hurry, a tap on any control does just what it does alone" {
  set_time_limit(400s)
  use_a_touch_screen()
  expect seen_on_tour("Hurry") == seen_on_tour(none)
}

test "a tap works once, whichever finger lands or lifts first, and wherever the other one rests" {
  set_time_limit(240s)
  use_a_touch_screen()
  tab = dive_into(:arches, (568, 320))
  for resting in ["Hurry", "Press the valve"] {
    for (does_tap_land_first, first_up) in [(false, 1), (false, 2), (true, 1), (true, 2)] {
      (before, after) = if tab.is_visible("Mute") { ("Mute", "Unmute") } else { ("Unmute", "Mute") }
      finger_on(tab, if does_tap_land_first { before } else { resting })
      wait(200ms)
      finger_on(tab, if does_tap_land_first { resting } else { before }, finger: 2)
      tab.finger_up(finger: first_up)
      tab.finger_up(finger: 3 - first_up)
      expect tab.is_visible(after)

      // Once they've both lifted, a tap is the browser's to click again.
      tab.tap(after)
      expect tab.is_visible(before)
    }
  }

  expect counts(tab)[0] == "4 par 10"
}

test "a finger that slides off a button, or lifts from one that it didn't land on, is no tap" {
  set_time_limit(120s)
  use_a_touch_screen()
  tab = dive_into(:arches, (568, 320))
  finger_on(tab, "Hurry")
  finger_on(tab, "Pause", finger: 2)
  tab.finger_move("Pause", -100.0, 100.0, finger: 2)
  tab.finger_up(finger: 2)
  expect dialogs(tab).is_empty()

  tap_beside(tab, "Pause")
  tab.finger_move("Resume", 20.0, 20.0)
  tab.finger_up()
  expect dialogs(tab) == ["Paused"]
}

test "fingers that land together are one press, even if one of them is on the way back" {
  set_time_limit(120s)
  use_a_touch_screen()
  tab = dive_into(:arches, (568, 320))
  finger_on(tab, "Press the valve")
  tap_beside(tab, "Back to the start")
  tab.finger_up()
  expect counts(tab)[0] == "1 par 10"
}
