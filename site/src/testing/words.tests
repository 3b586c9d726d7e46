// Reading what the page says.
import test_tabs { BrowserTab, css, wait }

// What a press would do now, such as "Flood 6".
pub fn order(tab: BrowserTab) -> Text { tab.texts(css(".order")).join("") }

pub fn counts(tab: BrowserTab) -> List<Text> { tab.texts(css(".counts dd")) }

// How many pearls show as caught, and how many as missed.
pub fn pearls(tab: BrowserTab) -> (Int, Int) {
  (tab.count(css(".hud .pearl.caught")), tab.count(css(".hud .pearl.missed")))
}

pub fn message(tab: BrowserTab) -> List<Text> { tab.texts(css(".message p")) }

// The heading of each dialog that's open.
pub fn dialogs(tab: BrowserTab) -> List<Text> { tab.texts(css("dialog h2")) }

// The figures beside the three stars in the results.
pub fn stars(tab: BrowserTab) -> List<Text> { tab.texts(css(".results li small")) }

// Whether a player's dive in Rose Arches is about to begin.
pub fn is_new_dive(tab: BrowserTab) -> Bool {
  dialogs(tab).is_empty()
    and tab.is_visible("Get ready. Space, a click or a tap presses the valve.")
    and counts(tab) == ["0 par 10", "0"]
}

// The number of the chamber that the valve is in.
pub fn chamber(tab: BrowserTab) -> Int { order(tab)[6..].to_int() else panic("there's no order") }

// Whether the Hurry button is lit.
pub fn is_lit(tab: BrowserTab) -> Bool { tab.attribute("Hurry", "aria-pressed") == "true" }

// Watches the valve for half a second, which is 30 ticks or 120. It spends 28 in each chamber.
pub fn is_hurrying(tab: BrowserTab) -> Bool {
  before = chamber(tab)
  wait(500ms)
  passed = (before - chamber(tab)).floor_mod(7 + tab.count(css(".hud .pearl.caught")))
  expect passed is 1 | 2 | 4 | 5 and is_lit(tab) == (passed >= 4)
  passed >= 4
}
