import test_tabs { wait }
import ./testing/steps { dive_into }
import ./testing/words { counts, order }

with test_tabs

test "the button, the key and the switch all work one sound setting, which is remembered" {
  tab = dive_into(:arches)
  tab.click("Mute")
  tab.press("m")
  expect tab.is_visible("Mute")
  tab.click("Pause")
  expect tab.is_checked("Sound")
  tab.click("Sound")
  expect counts(tab) == ["0 par 10", "0"]
  tab.reload()
  tab.click("Dive into Rose Arches")
  expect tab.is_visible("Unmute")
}

test "slow clockwork takes the valve past fewer chambers in the same time" {
  (is_slowed, reached) = each((false, "Flood 2"), (true, "Drain 4"))
  tab = dive_into(:arches)
  tab.click("Pause")
  if is_slowed { tab.click("Slow clockwork, with more time to press") }
  tab.click("Resume")
  wait(3100ms)
  expect order(tab) == reached
}
