// Winding back, as a player does it. Every dive here is in Rose Arches.
import test_tabs { BrowserTab, css, wait }
import ./rules/vector { Vector }
import ./testing/pixels { on_chart }
import ./testing/screens { laptop, shrink, tiny }
import ./testing/steps { dive_into, open_menu }
import ./testing/twin { Twin, after_a_miss, pilots_presses }
import ./testing/words { counts, dialogs, is_new_dive, message, order, pearls, stars }

with test_tabs

// What the button over the sea says.
fn button(tab: BrowserTab) -> List<Text> { tab.texts(css(".back")) }

fn choices(tab: BrowserTab) -> List<Text> { tab.texts(css("dialog footer button")) }

// Whether the player's route on the results' chart goes through this point of the sea.
fn is_charted(twin: Twin, point: Vector) -> Bool {
  on_chart(twin.tab, twin.session.chart.reef(), point) == "#ff6b5e"
}

// Makes all the pilot's presses, in a dive that's about to begin.
fn expect_three_stars(edit twin: Twin) {
  twin.wait_until_moving()
  twin.press_on(pilots_presses)
  twin.swim_to_the_results()
  expect stars(twin.tab) == ["6 of 6", "0 scrapes", "10 presses, par 10"]
  expect twin.tab.count(css(".results li.earned")) == 3
}

test "Z goes back to the last pearl, and the dive from there earns the first star alone" {
  set_time_limit(300s)
  var twin = after_a_miss()
  tab = twin.tab
  expect pearls(tab) == (2, 1) and counts(tab) == ["4 par 10", "1"]
  expect button(tab) == ["Back to pearl 2"] and tab.count(css(".back.urgent")) == 1
  given_up = twin.session.track[1950]

  twin.press_z()
  expect button(tab) == ["Back to pearl 1"] and tab.count(css(".back.urgent")) == 0
  expect message(tab) == ["Back at pearl 2. Get ready."] and pearls(tab) == (2, 0)
  wait(1100ms)
  tab.press("space")
  expect order(tab) == "Flood 2" and counts(tab) == ["4 par 10", "0"]

  twin.wait_until_moving()
  twin.press_on(pilots_presses[4..])
  twin.swim_to_the_results()
  expect twin.session.dive.ticks == 3740 and counts(tab) == ["10 par 10", "0"]
  expect stars(tab) == ["6 of 6", "Wound back once", "Wound back once"]
  expect tab.count(css(".results li.earned")) == 1 and tab.is_focused("Next reef")
  expect choices(tab) == ["All reefs", "Watch the pilot", "Dive again", "Next reef"]

  // The chart has the route that was kept, and not the one that was given up.
  tab.resize(900, 560)
  wait(200ms)
  expect is_charted(twin, twin.session.track[1950]) and not is_charted(twin, given_up)

  // A page that's loaded afresh has what was saved.
  menu = open_menu(laptop)
  expect menu.texts(css(".reef-arches .tally")) == ["6/6 pearls"]
  expect menu.count(css(".earned")) == 1
  menu.close()

  shrink(tab)
  tab.click("Dive again")
  twin.start_over()
  expect_three_stars(edit twin)
}

test "each Z goes one pearl further, and the dive that starts over can earn every star" {
  set_time_limit(300s)
  var twin = after_a_miss()
  tab = twin.tab
  twin.press_z()
  wait(300ms)
  twin.press_z()
  expect message(tab) == ["Back at pearl 1. Get ready."] and pearls(tab) == (1, 0)
  expect order(tab) == "Drain 4" and counts(tab) == ["2 par 10", "0"]

  twin.press_z()
  expect is_new_dive(tab) and pearls(tab) == (0, 0)
  expect_three_stars(edit twin)
}

test "a held Z winds back once, from the dive, the pause, the finish or the results" {
  set_time_limit(300s)
  var twin = after_a_miss()
  tab = twin.tab
  for place in ["dive", "pause", "finish", "results"] {
    match place {
      "dive" => {}
      "pause" => tab.press("escape")
      "finish" => twin.swim_to(9000)
      else => twin.swim_to_the_results()
    }

    expect dialogs(tab).size == if place is "pause" | "results" { 1 } else { 0 }
    tab.press("ctrl+z")
    expect message(tab).is_empty()

    tab.key_down("z")
    tab.key_repeat("z")
    tab.key_up("z")
    twin.wind_back()
    expect message(tab) == ["Back at pearl 2. Get ready."] and dialogs(tab).is_empty()
    twin.wait_until_moving()
    twin.swim_to(1300)
  }

  // A later pause has nothing to say of the pearl.
  tab.press("escape")
  tab.click("Resume")
  expect message(tab) == ["Get ready. Space, a click or a tap presses the valve."]
}

test "a scrape that came before the pearl still counts" {
  set_time_limit(120s)
  var twin = Twin(:arches)
  twin.press_r()
  twin.wait_until_moving()
  twin.press_on([14, 210])
  twin.swim_to(1500)
  expect counts(twin.tab) == ["2 par 10", "2"]
  twin.tab.press("z")
  expect counts(twin.tab) == ["2 par 10", "1"] and pearls(twin.tab) == (1, 0)
}

test "the button leads to a pearl once that's a second behind, by the dive's own time" {
  set_time_limit(120s)
  var twin = Twin(:arches)
  tab = twin.tab
  twin.press_on(pilots_presses[..4])
  twin.swim_to(1230)
  tab.press("escape")
  wait(10s)
  expect choices(tab) == ["All reefs", "Start over", "Back to pearl 1", "Resume"]

  if each(false, true) {
    tab.click("Back to pearl 1")
    expect dialogs(tab).is_empty() and counts(tab) == ["2 par 10", "0"]
    expect message(tab) == ["Back at pearl 1. Get ready."]
  } else {
    tab.click("Resume")
    twin.wait_until_moving()
    twin.swim_to(1261)
    expect button(tab) == ["Back to pearl 1"]
    twin.swim_to(1262)
    expect button(tab) == ["Back to pearl 2"] and tab.count(css(".back.urgent")) == 0
  }
}

test "the results of a dive that missed a pearl go back to the last one before the miss" {
  set_time_limit(300s)
  var twin = Twin(:arches)
  tab = twin.tab
  twin.press_on(pilots_presses[..5])
  twin.swim_to_the_results()
  expect tab.texts(css("dialog .primary")) == ["Back to pearl 3"] and pearls(tab) == (4, 2)
  expect choices(tab) == ["All reefs", "Watch the pilot", "Dive again", "Back to pearl 3"]

  tab.key_down("enter")
  tab.key_repeat("enter")
  tab.key_up("enter")
  twin.wind_back()
  expect message(tab) == ["Back at pearl 3. Get ready."] and counts(tab)[0] == "5 par 10"
  expect pearls(tab) == (3, 0) and twin.session.dive.shell.fills.size == 10

  // Each time that the dive finishes, it's recorded.
  is_finished_again = each(false, true)
  if is_finished_again {
    twin.wait_until_moving()
    twin.press_on(pilots_presses[5..])
    twin.swim_to_the_results()
  } else {
    tab.press("escape")
  }

  tab.click("All reefs")
  tab.resize(900, 560)
  tally = if is_finished_again { "6/6 pearls" } else { "4/6 pearls" }
  expect tab.texts(css(".reef-arches .tally")) == [tally]
}

test "on a small phone, a tap on any part of the button winds back and is no press" {
  set_time_limit(120s)
  var twin = after_a_miss()
  tab = twin.tab
  tab.resize(320, 568)
  box = tab.bounding_box("Back to pearl 2")
  tab.finger_down("Back to pearl 2", each(4.0, box.width - 4.0), box.height / 2.0)
  expect counts(tab) == ["4 par 10", "1"]
  tab.finger_up()
  expect message(tab) == ["Back at pearl 2. Get ready."] and counts(tab) == ["4 par 10", "0"]

  twin.wait_until_moving()
  tab.press("space")
  tab.press("enter")
  tab.press_in("Back to pearl 1", "space")
  expect counts(tab) == ["7 par 10", "0"] and pearls(tab) == (2, 0)

  // It can still be worked from the keyboard.
  tab.press("enter")
  expect message(tab) == ["Back at pearl 1. Get ready."]
}

test "with no bookmark the button starts over, and neither the pause nor the results have it" {
  set_time_limit(300s)
  var twin = Twin(:arches)
  tab = twin.tab
  twin.swim_to(1920)
  expect pearls(tab) == (1, 2) and button(tab) == ["Back to the start"]
  tab.press("escape")
  expect choices(tab) == ["All reefs", "Start over", "Resume"] and button(tab).is_empty()

  tab.click("Resume")
  wait(40s)
  expect choices(tab) == ["All reefs", "Watch the pilot", "Dive again"] and button(tab).is_empty()
  expect tab.is_focused("Dive again") and tab.texts(css("dialog .primary")) == ["Dive again"]

  tab.press("z")
  expect is_new_dive(tab)
  tab.resize(900, 560)
  twin.wait_until_moving()
  tab.press("space")
  tab.click("Back to the start")
  expect is_new_dive(tab)
}

test "the pilot's dive, its pause and its results have no button, and Z does nothing" {
  set_time_limit(300s)
  tab = dive_into(:arches, tiny)
  wait(70s)
  tab.click("Watch the pilot")
  for place in ["dive", "pause", "results"] {
    match place {
      "dive" => wait(25s)
      "pause" => tab.press("escape")
      else => {
        tab.click("Resume")
        wait(42s)
        expect dialogs(tab) == ["The pilot's dive"]
      }
    }

    before = tab.screen()
    tab.press("z")
    expect tab.screen() == before and pearls(tab).0 >= 2
    expect not before.contains("Back to")
  }
}
