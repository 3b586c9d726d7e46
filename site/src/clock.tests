// How time passes in a dive, and how pausing and starting over interrupt it.
import test_tabs { wait }
import ./testing/steps { dive_into }
import ./testing/words { counts, order }

with test_tabs

test "a pause stops the valve, and neither pausing nor resuming presses it" {
  set_time_limit(120s)
  tab = dive_into(:lagoon)
  match each("button", "key", "leaving") {
    "button" => tab.click("Pause")
    "key" => tab.press("escape")
    else => {
      tab.hide()
      tab.show()
    }
  }

  wait(1s)
  expect tab.is_visible("Resume") and order(tab) == "Drain 7"
  tab.press("space")
  wait(1200ms)
  expect order(tab) == "Flood 6" and counts(tab) == ["0 par 7", "0"]
}

test "starting over gives a new shell" {
  tab = dive_into(:lagoon)
  tab.press("space")
  wait(1s)
  tab.press("r")
  expect order(tab) == "Drain 7" and counts(tab) == ["0 par 7", "0"]
}

test "however slowly the frames come, the valve is seen in every chamber" {
  set_time_limit(120s)
  tab = dive_into(:arches)
  tab.set_frame_rate(1)
  var seen = List.filled(1, order(tab))
  for _ in 0..40 {
    wait(1s)
    if seen.last() != order(tab) { seen.push(order(tab)) }
    if seen.size == 7 { break }
  }

  expect seen == ["Drain 7", "Flood 6", "Flood 5", "Drain 4", "Drain 3", "Flood 2", "Flood 1"]
}
