// The first screen, and the reefs that it leads to.
import test_tabs { css }
import ./testing/screens { laptop }
import ./testing/steps { dive_into, open_menu }
import ./testing/words { counts }

with test_tabs

test "the menu lists every reef, and Space dives into the first" {
  tab = open_menu(laptop)
  expect tab.texts(css(".reef strong"))
    == ["Glass Lagoon", "Kelp Gardens", "Rose Arches", "Ember Vents", "Lantern Grotto", "Uncharted"]
  tab.press("space")
  expect tab.texts(css("h1")) == ["Glass Lagoon"] and counts(tab) == ["0 par 7", "0"]
}

test "an uncharted reef stays the same for another try, and is new from the menu" {
  tab = dive_into(:uncharted)
  title = tab.texts(css("h1"))
  tab.click("Pause")
  tab.click("Start over")
  expect tab.texts(css("h1")) == title
  tab.click("Pause")
  tab.click("All reefs")
  tab.click("Dive into Uncharted")
  expect tab.texts(css("h1")) != title
}

test "another tab's logbook is shown, and one that can't be read loads as empty" {
  tab = open_menu(laptop)
  tab.store(:local, "nautilus-logbook", `{"entries":{"kelp":{"pearls":3}}}`)
  expect tab.texts(css(".tally"))[..2] == ["0/4 pearls", "3/5 pearls"]
  tab.store(:local, "nautilus-logbook", "barnacles")
  tab.reload()
  expect tab.texts(css(".tally"))[..2] == ["0/4 pearls", "0/5 pearls"]
}
