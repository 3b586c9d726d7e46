import test_tabs { css, wait }
import ./rules/waters { Waters }
import ./testing/screens { laptop, tiny }
import ./testing/steps { dive_into, open_menu }
import ./testing/words { counts, message, order }

with test_tabs

test "the menu lists every reef, and Space dives into the first" {
  tab = open_menu(laptop)
  expect tab.texts(css(".reef strong"))
    == ["Glass Lagoon", "Kelp Gardens", "Rose Arches", "Ember Vents", "Lantern Grotto", "Uncharted"]
  tab.press("space")
  expect tab.texts(css("h1")) == ["Glass Lagoon"] and counts(tab) == ["0 par 7", "0"]
}

test "a wrong press is met with advice to undo it, and only the first reef slows down for that" {
  (waters, later) = each((Waters.lagoon, "Flood 7"), (Waters.kelp, "Flood 6"))
  tab = dive_into(waters)
  tab.press("space")
  expect tab.is_visible("Press now, to get closer!")
  wait(500ms)
  expect order(tab) == later
}

test "a player who floats up is told that the pearl is lost, and then how to dive for the next" {
  set_time_limit(120s)
  tab = dive_into(:lagoon, tiny)
  tab.press("space")
  while tab.count(css(".hud .pearl.missed")) == 0 {
    wait(500ms)
    if tab.is_visible("No way to the pearl is in sight.") { break }
  }

  expect tab.count(css(".hud .pearl.missed")) == 0
  while tab.count(css(".hud .pearl.missed")) == 0 { wait(500ms) }
  expect message(tab) == ["Wait for the valve to reach chamber 7…"]
}

test "a pause stops the valve, and neither pausing nor resuming presses it" {
  set_time_limit(120s)
  tab = dive_into(:lagoon)
  match each("button", "key", "leaving") {
    "button" => tab.click("Pause")
    "key" => tab.press("escape")
    else => {
      tab.hide()
      tab.show()
    }
  }

  wait(1s)
  expect tab.is_visible("Resume") and order(tab) == "Drain 7"
  tab.press("space")
  wait(1200ms)
  expect order(tab) == "Flood 6" and counts(tab) == ["0 par 7", "0"]
}

test "however slowly the frames come, the valve is seen in every chamber" {
  set_time_limit(120s)
  tab = dive_into(:arches)
  tab.set_frame_rate(1)
  var seen = List.filled(1, order(tab))
  for _ in 0..40 {
    wait(1s)
    if seen.last() != order(tab) { seen.push(order(tab)) }
    if seen.size == 7 { break }
  }

  expect seen == ["Drain 7", "Flood 6", "Flood 5", "Drain 4", "Drain 3", "Flood 2", "Flood 1"]
}

test "starting over gives a new shell" {
  tab = dive_into(:lagoon)
  tab.press("space")
  wait(1s)
  tab.press("r")
  expect order(tab) == "Drain 7" and counts(tab) == ["0 par 7", "0"]
}

test "an uncharted reef stays the same for another try, and is new from the menu" {
  tab = dive_into(:uncharted)
  title = tab.texts(css("h1"))
  tab.click("Pause")
  tab.click("Start over")
  expect tab.texts(css("h1")) == title
  tab.click("Pause")
  tab.click("All reefs")
  tab.click("Dive into Uncharted")
  expect tab.texts(css("h1")) != title
}

test "only the first reefs give advice" {
  (waters, advice) = each((Waters.kelp, 1), (Waters.arches, 0))
  expect dive_into(waters).count(css(".message p")) == advice
}

test "another tab's logbook is shown, and one that can't be read loads as empty" {
  tab = open_menu(laptop)
  tab.store(:local, "nautilus-logbook", `{"entries":{"kelp":{"pearls":3}}}`)
  expect tab.texts(css(".tally"))[..2] == ["0/4 pearls", "3/5 pearls"]
  tab.store(:local, "nautilus-logbook", "barnacles")
  tab.reload()
  expect tab.texts(css(".tally"))[..2] == ["0/4 pearls", "0/5 pearls"]
}

test "nothing breaks under random clicks and keys" {
  set_time_limit(120s)
  dive_into(:uncharted).run_random_steps(40)
}
