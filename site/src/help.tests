import test_tabs { css }
import ./testing/screens { laptop }
import ./testing/steps { dive_into, open_menu }
import ./testing/words { counts }

with test_tabs

test "the help opens from the menu, and closes again" {
  tab = open_menu(laptop)
  tab.click("How it works")
  expect tab.is_visible("Where you're going now")
  expect tab.is_visible("The ring round the shell is what meets pearls and rock")
  tab.click("Got it")
  expect not tab.is_visible("Where you're going now") and tab.is_focused("How it works")
}

test "closing the help during a pause goes back to the pause" {
  tab = dive_into(:lagoon)
  tab.click("Pause")
  tab.click("How it works")
  tab.press("escape")
  expect tab.is_visible("Resume") and not tab.is_visible("Got it")
  tab.press("escape")
  expect not tab.is_visible("Resume") and counts(tab) == ["0 par 7", "0"]
}

test "the help explains winding back, what it costs, its wake and its key" {
  tab = open_menu(laptop)
  tab.click("How it works")
  expect tab.has_text(css(".help"), "to wind back to the last one that you caught")
  expect tab.has_text(css(".help"), "the other two stars need an unbroken dive")
  expect tab.is_visible("The wake that you wound back, with a dot at each press")
  expect tab.has_text(css(".keys"), "Wind back")
}

test "the help explains hurrying, and lists its key once" {
  tab = open_menu(laptop)
  tab.click("How it works")
  expect tab.has_text(css(".help"), "Hold F or the “Hurry” button to go four times as fast")
  expect tab.texts(css(".keys dt")).filter(it => it.contains("Hurry")) == ["Hurry, while it's held"]
}

test "on a laptop, the help fits without scrolling" {
  tab = open_menu(laptop)
  tab.click("How it works")
  (help, button) = (tab.bounding_box(css(".help")), tab.bounding_box("Got it"))
  expect button.y + button.height < help.y + help.height
}
