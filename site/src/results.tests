import test_tabs { BrowserTab, css, wait }
import ./rules/chart { Chart }
import ./rules/pilot { Route }
import ./rules/vector { Vector }
import ./testing/pixels { on_chart }
import ./testing/screens { laptop, tiny }
import ./testing/steps { dive_into }
import ./testing/twin { Twin, pilots_presses }
import ./testing/words { counts, dialogs, message, order, stars }

with test_tabs

const lagoon = Chart.survey(:lagoon, 1)

// Presses whenever the page says to, until the results are shown, and counts the presses.
fn follow_the_advice(tab: BrowserTab) -> Int {
  var presses = 0
  for _ in 0..600 {
    screen = tab.screen()
    if screen.contains("All reefs") { return presses }
    if screen.contains("Press now") {
      tab.press("space")
      presses += 1
    }

    wait(300ms)
  }

  panic("the dive didn't end")
}

test "the first dive goes as the README shows" {
  set_time_limit(180s)
  tab = dive_into(:lagoon, tiny)
  expect order(tab) == "Drain 7"
  wait(900ms)
  expect order(tab) == "Flood 5" and message(tab) == ["Press now, to get closer!"]
  tab.press("space")
  expect order(tab) == "Drain 5" and counts(tab)[0] == "1 par 7"
  _ = follow_the_advice(tab)
  expect tab.is_visible("4 of 4 pearls in Glass Lagoon, and a shell of 11 chambers.")
}

test "doing as the page says clears the first reef, and the logbook remembers" {
  set_time_limit(180s)
  tab = dive_into(:lagoon)
  presses = follow_the_advice(tab)
  expect tab.texts(css(".results h2")) == ["Like clockwork"]
  expect tab.is_visible("4 of 4 pearls in Glass Lagoon, and a shell of 11 chambers.")
  expect stars(tab) == ["4 of 4", "0 scrapes", "{presses} presses, par 7"]
  expect tab.count(css(".results li.earned")) == 3 and tab.count(css(".pearl.caught")) == 4
  wait(300ms)
  expect lagoon.reef().pearls.all(pearl => on_chart(tab, lagoon.reef(), pearl) == "#ffffff")

  tab.press("space")
  expect tab.texts(css("h1")) == ["Kelp Gardens"]
  tab.reload()
  expect tab.texts(css(".tally"))[..2] == ["4/4 pearls", "0/5 pearls"]
  expect tab.count(css(".reef-lagoon .earned")) == 3 and tab.count(css(".earned")) == 3
  expect tab.is_focused("Dive into Kelp Gardens")
}

test "a poor dive takes nothing from the logbook, even one that another tab has just written" {
  set_time_limit(180s)
  tab = dive_into(:lagoon, (400, 300))
  tab.store(:local, "nautilus-logbook", `{"entries":{"lagoon":{"pearls":4,"every_pearl":true}}}`)
  wait(500ms)
  tab.press("space")
  wait(50s)
  expect tab.is_visible("0 of 4 pearls in Glass Lagoon, and a shell of 7 chambers.")
  tab.resize(900, 560)
  tab.reload()
  expect tab.texts(css(".tally"))[0] == "4/4 pearls" and tab.count(css(".earned")) == 1
}

test "a shell that sinks earns nothing, and nor does watching the pilot" {
  set_time_limit(180s)
  tab = dive_into(:lagoon)
  wait(500ms)
  tab.press("space")
  wait(50s)
  expect tab.texts(css(".results h2")) == ["The reef keeps its pearls"]
  expect tab.is_visible("0 of 4 pearls in Glass Lagoon, and a shell of 7 chambers.")
  sunk = Route { reef: lagoon.reef(), presses: [42] }.replay()
  expect stars(tab) == ["0 of 4", "{sunk.end.scrapes} scrapes", "1 press, par 7"]
  expect tab.count(css(".results li.earned")) == 0 and tab.count(css(".pearl.missed")) == 4
  expect lagoon.reef().pearls.all(pearl => on_chart(tab, lagoon.reef(), pearl) == "#0a2440")
  expect on_chart(tab, lagoon.reef(), sunk.track[900]) == "#ff6b5e"
  expect tab.texts(css("figcaption span"))
    == ["Your route", "The pilot's route", "Caught pearl", "Missed pearl"]
  expect tab.is_focused("Dive again") and not tab.is_visible("Next reef")

  tab.click("Watch the pilot")
  wait(2s)
  tab.press("space")
  expect counts(tab) == ["0 par 7", "0"]
  wait(42s)
  expect tab.texts(css(".results h2")) == ["The pilot's dive"] and counts(tab) == ["7 par 7", "0"]
  expect tab.is_visible("4 of 4 pearls in Glass Lagoon, and a shell of 11 chambers.")
  tab.click("All reefs")
  expect tab.texts(css(".tally"))[0] == "0/4 pearls" and tab.count(css(".earned")) == 0
}

test "half the pearls are a fair haul, and Escape then shows the menu with their tally" {
  set_time_limit(180s)
  var twin = Twin(:arches)
  tab = twin.tab
  twin.press_on([266, 406, 798, 994, 1498, 2002])
  twin.swim_to_the_results()
  expect dialogs(tab) == ["A fair haul"] and tab.count(css(".results li.earned")) == 0
  expect tab.is_visible("3 of 6 pearls in Rose Arches, and a shell of 10 chambers.")
  expect tab.texts(css("dialog .primary")) == ["Back to pearl 3"]

  tab.resize(laptop.0, laptop.1)
  tab.press("escape")
  expect dialogs(tab).is_empty() and tab.texts(css(".reef-arches .tally")) == ["3/6 pearls"]
  expect tab.texts(css(".reef-lagoon .flag")) == ["Dive here"] and tab.count(css(".flag")) == 1
}

test "two presses that undo each other go over par, which costs just the third star" {
  set_time_limit(180s)
  var twin = Twin(:arches)
  tab = twin.tab
  twin.press_on([100, 100])
  twin.press_on(pilots_presses)
  twin.swim_to_the_results()
  expect twin.session.dive.ticks == 3740 and dialogs(tab) == ["A full string of pearls"]
  expect stars(tab) == ["6 of 6", "0 scrapes", "12 presses, par 10"]
  expect tab.texts(css(".results li .sr-only")) == ["Earned:", "Earned:", "Not earned:"]
  expect tab.texts(css(".results li.earned small")) == ["6 of 6", "0 scrapes"]
}

test "the pilot's presses clear the last named reef, and the next is an uncharted one" {
  set_time_limit(240s)
  var twin = Twin(:grotto)
  tab = twin.tab
  twin.press_on(copy twin.session.chart.route.presses)
  twin.swim_to_the_results()
  expect dialogs(tab) == ["Like clockwork"] and counts(tab) == ["17 par 17", "0"]
  expect tab.is_visible("8 of 8 pearls in Lantern Grotto, and a shell of 15 chambers.")
  tab.click("Next reef")
  expect tab.texts(css("h1"))[0].starts_with("Uncharted No.")
  expect message(tab) == ["Get ready. Space, a click or a tap presses the valve."]
}

// Leaves a dive in the lagoon alone, up to the frame on which it ends and is recorded.
fn drift_to_the_finish(tab: BrowserTab) {
  ticks = Route { reef: lagoon.reef(), presses: [] }.replay().end.ticks
  wait(1s * ticks / 60 - 1s)
  expect tab.stored(:local, "nautilus-logbook") is none
  for _ in 0..200 {
    if tab.stored(:local, "nautilus-logbook") is not none { return }
    wait(100ms)
  }

  panic("the dive didn't end")
}

test "Space that comes just after the finish doesn't throw the results away" {
  set_time_limit(180s)
  tab = dive_into(:lagoon, tiny)
  drift_to_the_finish(tab)
  tab.press("space")
  wait(2s)
  expect tab.is_visible("1 of 4 pearls in Glass Lagoon, and a shell of 8 chambers.")
}

// A person can take most of a second to see that the dive is over, and to stop pressing.
test "no way of pressing the valve does anything for a while after the finish" {
  set_time_limit(180s)
  tab = dive_into(:lagoon, tiny)
  (way, pointer) = (each("pointer", "space", "enter"), Vector { x: 200.0, y: 142.0 })
  tab.point_at(css("#sea"), pointer.x, pointer.y)
  drift_to_the_finish(tab)
  for _ in 0..9 {
    if way == "pointer" {
      tab.pointer_down()
      tab.pointer_up()
    } else {
      tab.press(way)
    }

    wait(100ms)
  }

  wait(1s)
  expect tab.is_visible("1 of 4 pearls in Glass Lagoon, and a shell of 8 chambers.")
  expect counts(tab) == ["0 par 7", "1"]

  // The pointer was where it could do harm.
  button = tab.bounding_box("Dive again")
  expect 0.0 < pointer.x - button.x < button.width and 0.0 < pointer.y - button.y < button.height
}

test "beside the two stars that it costs, the results count the times that a dive was wound back" {
  (times, words) =
    each((1, "Wound back once"), (2, "Wound back 2 times"), (12, "Wound back 12 times"))
  wound = Score { pearls: 5, out_of: 6, scrapes: 1, presses: 9, par: 10, times_wound_back: times }
  expect Star.all.map(star => evidence(star, wound)) == ["5 of 6", words, words]
}
