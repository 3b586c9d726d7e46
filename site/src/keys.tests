// Keys that are held down, and the shortcuts. F is in hurry.tests, and Z is in winding.tests.
import test_tabs { BrowserTab, css, wait }
import ./testing/screens { tiny }
import ./testing/steps { dive_into }
import ./testing/words { counts, dialogs, is_new_dive }

with test_tabs

// Repeats a key that's down, as a keyboard does, and then lets it go.
fn hold_and_release(tab: BrowserTab, key: Str) {
  for _ in 0..3 {
    wait(300ms)
    tab.key_repeat(key)
  }

  tab.key_up(key)
}

test "a key that's held down is one press" {
  tab = dive_into(:lagoon)
  key = each("space", "enter")
  tab.key_down(key)
  for _ in 0..3 { tab.key_repeat(key) }
  tab.key_up(key)
  expect counts(tab) == ["1 par 7", "0"]
}

test "Ctrl+Space is no press even if Ctrl is let go first" {
  tab = dive_into(:arches, tiny)
  tab.key_down("ctrl")
  tab.key_down("space")
  tab.key_up("ctrl")
  hold_and_release(tab, "space")
  expect counts(tab) == ["0 par 10", "0"]
}

test "a dive stays paused while Escape is held down" {
  tab = dive_into(:arches)
  tab.key_down("escape")
  wait(500ms)
  tab.key_repeat("escape")
  tab.key_up("escape")
  expect tab.is_visible("Resume")
}

test "a key that's held from a dive into a pause leaves it paused" {
  set_time_limit(120s)
  key = each("escape", "space", "enter")
  tab = dive_into(:arches)
  tab.key_down(key)
  tab.hide()
  tab.show()
  hold_and_release(tab, key)
  expect dialogs(tab) == ["Paused"]
}

test "a key that's held over the finish leaves the results on show" {
  set_time_limit(180s)
  key = each("space", "enter")
  tab = dive_into(:lagoon, tiny)
  tab.key_down(key)

  // That press floats the shell, and the lagoon slows down for each cue to dive again.
  wait(70s)
  hold_and_release(tab, key)
  expect dialogs(tab) == ["The reef keeps its pearls"]
}

test "Escape closes one dialog each time that it goes down, however long it's held" {
  set_time_limit(120s)
  tab = dive_into(:arches)
  tab.click("Pause")
  tab.click("How it works")
  for still_open in [1, 0] {
    tab.key_down("escape")
    hold_and_release(tab, "escape")
    expect dialogs(tab).size == still_open
  }
}

test "Space still works a dialog's button when it's held on that button" {
  tab = dive_into(:arches)
  tab.click("Pause")
  expect dialogs(tab) == ["Paused"]
  tab.key_down("space")
  hold_and_release(tab, "space")
  expect dialogs(tab).is_empty()
}

test "in the pause, M works the sound and R starts over, but not while the help is open" {
  tab = dive_into(:arches)
  tab.press("space")
  tab.press("escape")
  tab.press("m")
  expect not tab.is_checked("Sound") and dialogs(tab) == ["Paused"]
  tab.click("How it works")
  tab.press("r")
  expect tab.is_visible("Got it") and counts(tab) == ["1 par 10", "0"]
  tab.click("Got it")
  tab.press("r")
  expect is_new_dive(tab)
}

fn has_sound(tab: BrowserTab) -> Bool {
  not (tab.stored(:local, "nautilus-settings") else "").contains(`"has_sound":false`)
}

// Holds M down, and expects it to work the sound once and leave the dialogs as they were.
fn expect_m_works(tab: BrowserTab) {
  (had_sound, open) = (has_sound(tab), dialogs(tab))
  tab.key_down("m")
  tab.key_repeat("m")
  tab.key_up("m")
  expect has_sound(tab) != had_sound and dialogs(tab) == open
}

// Holds R down, and expects it to begin the player's own dive once.
fn expect_r_works(tab: BrowserTab) {
  tab.key_down("r")
  expect is_new_dive(tab) and tab.texts(css("h1")) == ["Rose Arches"]
  wait(1400ms)
  tab.key_repeat("r")
  tab.key_up("r")
  tab.press("space")
  expect counts(tab) == ["1 par 10", "0"]
}

test "R and M each act once, at any point of a dive and wherever the pause has its focus" {
  set_time_limit(180s)
  tab = dive_into(:arches, (400, 400))
  for place in ["swimming", "resuming", "Resume", "All reefs", "Sound", "How it works", "heading"] {
    if place != "swimming" { tab.press("escape") }
    match place {
      "swimming" => {}
      "resuming" => tab.click("Resume")
      "heading" => tab.click(css("dialog h2"))
      control => tab.focus(control)
    }

    expect_m_works(tab)
    expect_r_works(tab)
  }
}

test "R and M each act once in the results, of the player's dive or the pilot's" {
  set_time_limit(240s)
  tab = dive_into(:arches, tiny)
  wait(70s)
  expect dialogs(tab) == ["The reef keeps its pearls"]
  if each(false, true) {
    tab.click("Watch the pilot")
    wait(70s)
    expect dialogs(tab) == ["The pilot's dive"]
  }

  expect_m_works(tab)

  // A click outside leaves the results open, with none of their buttons focused.
  tab.point_at(css("dialog"), -4.0, 50.0)
  tab.pointer_down()
  tab.pointer_up()
  expect_m_works(tab)
  expect_r_works(tab)
}

test "R, M and Z do nothing in the menu or the help" {
  set_time_limit(120s)
  place = each("menu", "menu's help", "pause's help")
  tab = dive_into(:arches)
  tab.press("escape")
  if place != "pause's help" { tab.click("All reefs") }
  if place != "menu" { tab.click("How it works") }
  before = tab.screen()
  for text in [none, some(if place == "menu" { "h1" } else { ".legend" })] {
    if text is some(selector) { tab.click(css(selector)) }
    tab.press("r")
    tab.press("m")
    tab.press("z")
    expect tab.screen() == before and has_sound(tab)
  }
}
