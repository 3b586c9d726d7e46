import test_tabs { BrowserTab, wait }
import ./testing/screens { tiny }
import ./testing/steps { dive_into }
import ./testing/words { counts, message, order }

with test_tabs

test "the button, the key and the switch all work one sound setting, which is remembered" {
  tab = dive_into(:arches)
  tab.click("Mute")
  tab.press("m")
  expect tab.is_visible("Mute")
  tab.click("Pause")
  expect tab.is_checked("Sound")
  tab.click("Sound")
  expect counts(tab) == ["0 par 10", "0"]
  tab.reload()
  tab.click("Dive into Rose Arches")
  expect tab.is_visible("Unmute")
}

test "slow clockwork takes the valve past fewer chambers in the same time" {
  (is_slowed, reached) = each((false, "Flood 2"), (true, "Drain 4"))
  tab = dive_into(:arches)
  tab.click("Pause")
  if is_slowed { tab.click("Slow clockwork, with more time to press") }
  tab.click("Resume")
  wait(3100ms)
  expect order(tab) == reached
}

// Expects an order that has just appeared to last this long, to within 20 ms, and waits it out.
fn expect_order_for(tab: BrowserTab, words: Str, time: Duration) {
  wait(time - 20ms)
  expect order(tab) == words
  for _ in 0..4 {
    wait(10ms)
    if order(tab) != words { return }
  }

  panic("the valve didn't move")
}

test "slow clockwork is remembered, and Glass Lagoon slows as far for a cue with it or without" {
  set_time_limit(120s)
  (is_slowed, beat) = each((false, 470ms), (true, 780ms))
  tab = dive_into(:lagoon, tiny)
  tab.click("Pause")
  if is_slowed { tab.click("Slow clockwork, with more time to press") }
  tab.reload()
  tab.click("Dive into Glass Lagoon")
  wait(1600ms)
  expect order(tab) == "Drain 7"
  while order(tab) == "Drain 7" { wait(10ms) }
  expect_order_for(tab, "Flood 6", beat)
  expect order(tab) == "Flood 5" and message(tab) == ["Press now, to get closer!"]
  expect_order_for(tab, "Flood 5", 1550ms)
}
