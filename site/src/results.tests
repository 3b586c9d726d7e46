import test_tabs { css, wait }
import ./playing { counts, dive_into, follow_the_advice }
import ./rules/chart { Chart }
import ./rules/pilot { Route }

with test_tabs

test "doing as the page says clears the first reef, and the logbook remembers" {
  set_time_limit(180s)
  tab = dive_into("Glass Lagoon")
  presses = follow_the_advice(tab)
  expect tab.texts(css(".results h2")) == ["Like clockwork"]
  expect tab.is_visible("4 of 4 pearls in Glass Lagoon, and a shell of 11 chambers.")
  expect tab.texts(css(".results li small")) == ["4 of 4", "0 scrapes", "{presses} presses, par 7"]
  expect tab.count(css(".results li.earned")) == 3 and tab.count(css(".pearl.caught")) == 4

  tab.press("space")
  expect tab.texts(css("h1")) == ["Kelp Gardens"]
  tab.reload()
  expect tab.texts(css(".tally"))[..2] == ["4/4 pearls", "0/5 pearls"]
  expect tab.count(css(".reef-lagoon .earned")) == 3 and tab.count(css(".earned")) == 3
  expect tab.is_focused("Dive into Kelp Gardens")
}

test "a shell that sinks earns nothing, and nor does watching the pilot" {
  set_time_limit(180s)
  tab = dive_into("Glass Lagoon")
  wait(500ms)
  tab.press("space")
  wait(50s)
  expect tab.texts(css(".results h2")) == ["The reef keeps its pearls"]
  expect tab.is_visible("0 of 4 pearls in Glass Lagoon, and a shell of 7 chambers.")
  sunk = Route { reef: Chart.survey(:lagoon, 1).reef(), presses: [42] }.replay().end
  expect tab.texts(css(".results li small"))
    == ["0 of 4", "{sunk.scrapes} scrapes", "1 press, par 7"]
  expect tab.count(css(".results li.earned")) == 0 and tab.count(css(".pearl.missed")) == 4
  expect tab.is_focused("Dive again") and not tab.is_visible("Next reef")

  tab.click("Watch the pilot")
  wait(2s)
  tab.press("space")
  expect counts(tab) == ["0 par 7", "0"]
  wait(42s)
  expect tab.texts(css(".results h2")) == ["The pilot's dive"] and counts(tab) == ["7 par 7", "0"]
  expect tab.is_visible("4 of 4 pearls in Glass Lagoon, and a shell of 11 chambers.")
  tab.click("All reefs")
  expect tab.texts(css(".tally"))[0] == "0/4 pearls" and tab.count(css(".earned")) == 0
}
