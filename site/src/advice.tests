// The advice as the page gives it. How it's chosen is tested in rules/advice.tests.
import test_tabs { css, wait }
import ./rules/waters { Waters }
import ./testing/screens { tiny }
import ./testing/steps { dive_into }
import ./testing/twin { Twin }
import ./testing/words { message, order }

with test_tabs

test "only the first reefs give advice" {
  (waters, advice) = each((Waters.kelp, 1), (Waters.arches, 0))
  expect dive_into(waters).count(css(".message p")) == advice
}

test "a wrong press is met with advice to undo it, and only the first reef slows down for that" {
  (waters, later) = each((Waters.lagoon, "Flood 7"), (Waters.kelp, "Flood 6"))
  tab = dive_into(waters)
  tab.press("space")
  expect tab.is_visible("Press now, to get closer!")
  wait(500ms)
  expect order(tab) == later
}

test "a player who floats up is told that the pearl is lost, and then how to dive for the next" {
  set_time_limit(120s)
  tab = dive_into(:lagoon, tiny)
  tab.press("space")
  while tab.count(css(".hud .pearl.missed")) == 0 {
    wait(500ms)
    if tab.is_visible("No way to the pearl is in sight.") { break }
  }

  expect tab.count(css(".hud .pearl.missed")) == 0
  while tab.count(css(".hud .pearl.missed")) == 0 { wait(500ms) }
  expect message(tab) == ["Wait for the valve to reach chamber 7…"]
}

test "the advice is to leave the valve alone up to the last pearl, and then to go on" {
  set_time_limit(180s)
  var twin = Twin(:kelp)
  twin.press_on([70, 826, 1246, 1302, 1750, 2338])
  twin.swim_to(2750)
  expect message(twin.tab) == ["On course for the pearl. Leave the valve alone."]
  twin.swim_to(2760)
  expect message(twin.tab) == ["On to the finish."]
}
