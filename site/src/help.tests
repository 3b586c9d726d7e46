import test_tabs { open_tab }
import ./playing { counts, dive_into }

with test_tabs

test "the help opens from the menu, and closes again" {
  tab = open_tab("/")
  tab.click("How it works")
  expect tab.is_visible("Where you're going now")
  expect tab.is_visible("The ring round the shell is what meets pearls and rock")
  tab.click("Got it")
  expect not tab.is_visible("Where you're going now") and tab.is_focused("How it works")
}

test "closing the help during a pause goes back to the pause" {
  tab = dive_into("Glass Lagoon")
  tab.click("Pause")
  tab.click("How it works")
  tab.press("escape")
  expect tab.is_visible("Resume") and not tab.is_visible("Got it")
  tab.press("escape")
  expect not tab.is_visible("Resume") and counts(tab) == ["0 par 7", "0"]
}
