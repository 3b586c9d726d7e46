// Taps on the buttons while another finger is down.
import test_tabs { BrowserTab, css, open_blank_tab, wait }
import ./playing { counts, dialogs, dive_into }
import ./winding { after_a_miss }

with test_tabs

fn finger_on(tab: BrowserTab, target: Str, finger: Int) {
  box = tab.bounding_box(target)
  tab.finger_down(target, box.width / 2.0, box.height / 2.0, finger: finger)
}

const slow = "Slow clockwork, with more time to press"

// This goes through the dive, the pause, the help, the results and the menu. "…" lets a dive
// finish.
const tour: List<Text> = [
  "Mute", "Unmute", "Press the valve", "Pause", "Sound", slow, slow, "How it works", "Got it",
  "Back to pearl 2", "Back to pearl 1", "Pause", "Resume", "…", "Back to pearl 1", "…",
  "Watch the pilot", "Pause", "Start over", "…", "Dive again", "Pause", "All reefs",
  "Dive into Kelp Gardens",
]

// What the page shows after each tap of the tour, with a finger left on `resting` all the while.
fn seen_on_tour(resting: Str?) -> List<Text> {
  tab = after_a_miss().tab
  tab.resize(1280, 800)
  if resting is some(target) { finger_on(tab, target, 1) }
  var seen = List<Text>()
  for control in tour {
    if control == "…" {
      tab.resize(320, 200)
      wait(70s)
      tab.resize(1280, 800)
      continue
    }

    finger_on(tab, control, 2)
    tab.finger_up(finger: 2)
    seen.push("{control}: {tab.count(css(":checked"))} on, {tab.screen()}")
  }

  tab.store(:local, "nautilus-settings", "\{}")
  tab.store(:local, "nautilus-logbook", "\{}")
  tab.close()
  seen
}

test "beside a finger that stays on Hurry, a tap on any control does just what it does alone" {
  set_time_limit(400s)
  open_blank_tab().add_touch_screen()
  expect seen_on_tour("Hurry") == seen_on_tour(none)
}
