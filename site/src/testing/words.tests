// Reading what the page says.
import test_tabs { BrowserTab, css }

// What a press would do now, such as "Flood 6".
pub fn order(tab: BrowserTab) -> Text { tab.texts(css(".order")).join("") }

pub fn counts(tab: BrowserTab) -> List<Text> { tab.texts(css(".counts dd")) }

// How many pearls show as caught, and how many as missed.
pub fn pearls(tab: BrowserTab) -> (Int, Int) {
  (tab.count(css(".hud .pearl.caught")), tab.count(css(".hud .pearl.missed")))
}

pub fn message(tab: BrowserTab) -> List<Text> { tab.texts(css(".message p")) }

// The heading of each dialog that's open.
pub fn dialogs(tab: BrowserTab) -> List<Text> { tab.texts(css("dialog h2")) }

pub fn stars(tab: BrowserTab) -> List<Text> { tab.texts(css(".results li small")) }

// Whether a player's dive in Rose Arches is about to begin.
pub fn is_new_dive(tab: BrowserTab) -> Bool {
  dialogs(tab).is_empty()
    and tab.is_visible("Get ready. Space, a click or a tap presses the valve.")
    and counts(tab) == ["0 par 10", "0"]
}
