// The first screen, and the reefs that it leads to.
import test_tabs { BrowserTab, css, wait }
import ./rules/vector { Vector }
import ./testing/pixels { color_at }
import ./testing/screens { laptop, tiny }
import ./testing/steps { dive_into, open_menu }
import ./testing/words { counts, order }

with test_tabs

test "the menu lists every reef, and Space dives into the first" {
  tab = open_menu(laptop)
  expect tab.texts(css(".reef strong"))
    == ["Glass Lagoon", "Kelp Gardens", "Rose Arches", "Ember Vents", "Lantern Grotto", "Uncharted"]
  tab.press("space")
  expect tab.texts(css("h1")) == ["Glass Lagoon"] and counts(tab) == ["0 par 7", "0"]
}

test "an uncharted reef stays the same for another try, and is new from the menu" {
  tab = dive_into(:uncharted)
  title = tab.texts(css("h1"))
  tab.click("Pause")
  tab.click("Start over")
  expect tab.texts(css("h1")) == title
  tab.click("Pause")
  tab.click("All reefs")
  tab.click("Dive into Uncharted")
  expect tab.texts(css("h1")) != title
}

test "another tab's logbook is shown, and one that can't be read loads as empty" {
  tab = open_menu(laptop)
  tab.store(:local, "nautilus-logbook", `{"entries":{"kelp":{"pearls":3}}}`)
  expect tab.texts(css(".tally"))[..2] == ["0/4 pearls", "3/5 pearls"]
  tab.store(:local, "nautilus-logbook", "barnacles")
  tab.reload()
  expect tab.texts(css(".tally"))[..2] == ["0/4 pearls", "0/5 pearls"]
}

// The colors along a line across the middle of a tiny screen's sea.
fn across_the_sea(tab: BrowserTab) -> List<Text> {
  List.filled_by(40, i => color_at(tab, "#sea", Vector { x: 8.0 * F64(i), y: 100.0 }))
}

test "with reduced motion the sea behind the menu stands still, but a dive moves as usual" {
  set_time_limit(180s)
  (is_reduced, reef) = each((true, "Glass Lagoon"), (false, "Kelp Gardens"))
  tab = open_menu(tiny)
  tab.set_reduced_motion(is_reduced)
  tab.reload()
  wait(100ms)
  before = across_the_sea(tab)
  wait(60s)
  expect (across_the_sea(tab) == before) == is_reduced
  expect tab.name_of(css("#sea")) == "The nautilus, swimming through {reef}"

  tab.click("Dive into Rose Arches")
  wait(1900ms)
  expect order(tab) == "Flood 6"
}
