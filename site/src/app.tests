import test_tabs { css, wait }
import ./rules/waters { Waters }
import ./testing/screens { laptop, tiny, use_a_touch_screen }
import ./testing/steps { dive_into, open_menu }
import ./testing/words { counts, message, order }

with test_tabs

test "the menu lists every reef, and Space dives into the first" {
  tab = open_menu(laptop)
  expect tab.texts(css(".reef strong"))
    == ["Glass Lagoon", "Kelp Gardens", "Rose Arches", "Ember Vents", "Lantern Grotto", "Uncharted"]
  tab.press("space")
  expect tab.texts(css("h1")) == ["Glass Lagoon"] and counts(tab) == ["0 par 7", "0"]
}

test "each way of pressing is one press, of the chamber that the valve is in" {
  set_time_limit(120s)
  tab = dive_into(:arches)
  expect order(tab) == "Drain 7"
  match each("space", "enter", "sea", "dial", "order") {
    "sea" => tab.click(css("#sea"))
    "order" => tab.click(css(".order"))
    "dial" => tab.click("Press the valve")
    key => tab.press(key)
  }

  expect order(tab) == "Flood 7" and counts(tab) == ["1 par 10", "0"]
  wait(500ms)
  expect order(tab) == "Flood 6"
}

test "a wrong press is met with advice to undo it, and only the first reef slows down for that" {
  (waters, later) = each((Waters.lagoon, "Flood 7"), (Waters.kelp, "Flood 6"))
  tab = dive_into(waters)
  tab.press("space")
  expect tab.is_visible("Press now, to get closer!")
  wait(500ms)
  expect order(tab) == later
}

test "a player who floats up is told that the pearl is lost, and then how to dive for the next" {
  set_time_limit(120s)
  tab = dive_into(:lagoon, tiny)
  tab.press("space")
  while tab.count(css(".hud .pearl.missed")) == 0 {
    wait(500ms)
    if tab.is_visible("No way to the pearl is in sight.") { break }
  }

  expect tab.count(css(".hud .pearl.missed")) == 0
  while tab.count(css(".hud .pearl.missed")) == 0 { wait(500ms) }
  expect message(tab) == ["Wait for the valve to reach chamber 7…"]
}

test "no other key presses the valve" {
  tab = dive_into(:arches)
  for key in ["a", "m", "up", "down", "left", "right", "shift", "7", "tab"] { tab.press(key) }
  expect order(tab) == "Drain 7" and counts(tab) == ["0 par 10", "0"]
}

test "a key that's held down is one press" {
  tab = dive_into(:lagoon)
  key = each("space", "enter")
  tab.key_down(key)
  for _ in 0..3 { tab.key_repeat(key) }
  tab.key_up(key)
  expect counts(tab) == ["1 par 7", "0"]
}

test "a right click is no press, and nor is the second half of a double click on a reef" {
  tab = open_menu(laptop)
  tab.double_click("Dive into Glass Lagoon")
  wait(1400ms)
  for target in ["#sea", ".dial", ".order", ".gauges"] {
    tab.right_click(css(target))
    expect counts(tab) == ["0 par 7", "0"]
  }
}

test "a pointer that's held down is one press, made as it goes down" {
  tab = dive_into(:arches)
  tab.hover(css(each("#sea", ".dial")))
  tab.pointer_down()
  expect order(tab) == "Flood 7" and counts(tab) == ["1 par 10", "0"]
  wait(500ms)
  tab.pointer_up()
  expect order(tab) == "Flood 6" and counts(tab) == ["1 par 10", "0"]
}

test "a dive stands still and takes no presses as it starts or resumes, and then does both" {
  set_time_limit(120s)
  (button, stillness) = each(("Start over", 1000ms), ("Resume", 400ms))
  tab = dive_into(:arches)
  tab.click("Pause")
  tab.click(button)
  wait(stillness)
  tab.press("space")
  tab.click(css("#sea"))
  tab.click("Press the valve")
  expect order(tab) == "Drain 7" and counts(tab) == ["0 par 10", "0"]
  wait(400ms)
  tab.press("space")
  expect order(tab) == "Flood 7" and counts(tab) == ["1 par 10", "0"]
}

test "Space presses the valve even when the Pause button has the focus" {
  tab = dive_into(:lagoon)
  tab.focus("Pause")
  tab.press("space")
  expect counts(tab) == ["1 par 7", "0"] and not tab.is_visible("Resume")
}

test "a pause stops the valve, and neither pausing nor resuming presses it" {
  set_time_limit(120s)
  tab = dive_into(:lagoon)
  match each("button", "key", "leaving") {
    "button" => tab.click("Pause")
    "key" => tab.press("escape")
    else => {
      tab.hide()
      tab.show()
    }
  }

  wait(1s)
  expect tab.is_visible("Resume") and order(tab) == "Drain 7"
  tab.press("space")
  wait(1200ms)
  expect order(tab) == "Flood 6" and counts(tab) == ["0 par 7", "0"]
}

test "a dive stays paused while Escape is held down" {
  tab = dive_into(:arches)
  tab.key_down("escape")
  wait(500ms)
  tab.key_repeat("escape")
  tab.key_up("escape")
  expect tab.is_visible("Resume")
}

test "however slowly the frames come, the valve is seen in every chamber" {
  set_time_limit(120s)
  tab = dive_into(:arches)
  tab.set_frame_rate(1)
  var seen = List.filled(1, order(tab))
  for _ in 0..40 {
    wait(1s)
    if seen.last() != order(tab) { seen.push(order(tab)) }
    if seen.size == 7 { break }
  }

  expect seen == ["Drain 7", "Flood 6", "Flood 5", "Drain 4", "Drain 3", "Flood 2", "Flood 1"]
}

test "starting over gives a new shell" {
  tab = dive_into(:lagoon)
  tab.press("space")
  wait(1s)
  tab.press("r")
  expect order(tab) == "Drain 7" and counts(tab) == ["0 par 7", "0"]
}

test "an uncharted reef stays the same for another try, and is new from the menu" {
  tab = dive_into(:uncharted)
  title = tab.texts(css("h1"))
  tab.click("Pause")
  tab.click("Start over")
  expect tab.texts(css("h1")) == title
  tab.click("Pause")
  tab.click("All reefs")
  tab.click("Dive into Uncharted")
  expect tab.texts(css("h1")) != title
}

test "only the first reefs give advice" {
  (waters, advice) = each((Waters.kelp, 1), (Waters.arches, 0))
  expect dive_into(waters).count(css(".message p")) == advice
}

test "a tap on a phone is one press" {
  use_a_touch_screen()
  tab = open_menu((390, 800))
  tab.tap("Dive into Rose Arches")
  wait(1400ms)
  tab.tap("Press the valve")
  expect order(tab) == "Flood 7" and counts(tab) == ["1 par 10", "0"]
}

test "another tab's logbook is shown, and one that can't be read loads as empty" {
  tab = open_menu(laptop)
  tab.store(:local, "nautilus-logbook", `{"entries":{"kelp":{"pearls":3}}}`)
  expect tab.texts(css(".tally"))[..2] == ["0/4 pearls", "3/5 pearls"]
  tab.store(:local, "nautilus-logbook", "barnacles")
  tab.reload()
  expect tab.texts(css(".tally"))[..2] == ["0/4 pearls", "0/5 pearls"]
}

test "nothing breaks under random clicks and keys" {
  set_time_limit(120s)
  dive_into(:uncharted).run_random_steps(40)
}
