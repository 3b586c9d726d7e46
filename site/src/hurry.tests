// Hurrying, as a player does it. Unless a test says otherwise, it has 60 frames a second.
import random
import test_tabs { BrowserTab, css, wait }
import ./rules/chart { Chart }
import ./rules/session { Session }
import ./rules/waters { Waters }
import ./testing/screens { Screen, tiny, use_a_touch_screen }
import ./testing/steps { dive_into, expect_get_ready, finger_on, open_menu }
import ./testing/twin { Twin, pilots_presses }
import ./testing/words { chamber, counts, dialogs, is_hurrying, is_lit, order, stars }

with test_tabs

// A dive in Rose Arches on its first moving frame, since these tests count its ticks.
fn under_way(screen: Screen = tiny) -> BrowserTab {
  tab = dive_into(:arches, screen, after: 0ms, frame_rate: 60)
  expect_get_ready(tab)
  tab
}

// Expects a dive with no presses to be within eight ticks of this one, by timing the valve's next
// move. `pace` is how many ticks it now swims in a second.
fn expect_tick(tab: BrowserTab, tick: Int, pace: Int = 60, waters: Waters = :arches) {
  move = (tick + 8).ceil_div(28) * 28
  var model = Session(Frozen.of(Chart.survey(waters, waters.seed)), :player), now = tick
  for later in [move - 8, move + 8] {
    wait(1s * (later - now) / pace)
    now = later
    while model.dive.ticks < later { _ = model.run(1.0 / 60.0) }
    expect chamber(tab) == model.dive.shell.fills.size - model.dive.shell.valve
  }
}

test "F held from Get ready swims 240 ticks in the first second, and 60 in one after it's let go" {
  set_time_limit(120s)
  tab = dive_into(:arches, tiny, after: 0ms, frame_rate: 60)
  tab.key_down("f")
  expect not is_lit(tab)
  expect_get_ready(tab)
  wait(1s)
  expect order(tab) == "Flood 6" and is_lit(tab)
  tab.key_up("f")
  if each(false, true) {
    expect_tick(tab, 240)
  } else {
    wait(1s)
    expect order(tab) == "Drain 4" and counts(tab) == ["0 par 10", "0"] and not is_lit(tab)
    expect_tick(tab, 300)
  }
}

test "the pilot's presses earn three stars with part of each gap hurried" {
  set_time_limit(300s)
  var twin = Twin(:arches)
  for tick in pilots_presses {
    twin.hurry_for(400ms)
    twin.press_on([tick])
  }

  twin.hurry_for(400ms)
  twin.swim_to(9000)
  expect twin.session.dive.ticks == 3740
  wait(800ms)
  expect dialogs(twin.tab).is_empty()
  wait(400ms)
  expect stars(twin.tab) == ["6 of 6", "0 scrapes", "10 presses, par 10"]
  expect twin.tab.count(css(".results li.earned")) == 3
}

test "with Slow clockwork on, a second of F is 240 ticks, and the next second is 36" {
  set_time_limit(120s)
  tab = dive_into(:arches, tiny, after: 0ms, frame_rate: 60)
  tab.press("escape")
  tab.click("Slow clockwork, with more time to press")
  tab.click("Resume")
  expect_get_ready(tab, 600ms)
  tab.key_down("f")
  wait(1s)
  tab.key_up("f")
  (later, tick) = each((0s, 240), (1s, 276))
  wait(later)
  expect_tick(tab, tick, pace: 36)
}

test "Glass Lagoon doesn't slow down for its advice while F is held" {
  set_time_limit(120s)
  tab = dive_into(:lagoon, tiny, after: 0ms, frame_rate: 60)
  tab.key_down("f")
  expect_get_ready(tab)
  var was_urged = false
  for _ in 0..30 {
    wait(100ms)
    if tab.screen().contains("Press now") { was_urged = true }
  }

  expect was_urged
  expect_tick(tab, 720, pace: 240, waters: :lagoon)
}

test "the hurried pilot finishes in 15.6 s, the results wait a second, and the next dive is unhurried" {
  set_time_limit(300s)
  tab = dive_into(:arches, tiny)
  wait(70s)
  tab.set_frame_rate(60)
  tab.click("Watch the pilot")
  tab.key_down("f")
  wait(1200ms + 15_600ms + 900ms)
  expect dialogs(tab).is_empty() and counts(tab) == ["10 par 10", "0"]
  expect tab.count(css(".hud .pearl.caught")) == 6 and not is_lit(tab)
  wait(200ms)
  expect dialogs(tab) == ["The pilot's dive"]

  tab.key_repeat("f")
  tab.click("Your turn")
  tab.key_repeat("f")
  expect_get_ready(tab)
  expect not is_hurrying(tab)
}

test "after a pause, Z, R or leaving the window, it takes a fresh hold to hurry" {
  set_time_limit(240s)
  tab = under_way()
  tab.key_down("f")
  for way in ["escape", "z", "r", "leaving"] {
    expect is_hurrying(tab)
    if way == "leaving" {
      tab.hide()
      tab.show()
    } else {
      tab.press(way)
    }

    tab.key_repeat("f")
    is_paused = way is "escape" | "leaving"
    if is_paused { tab.click("Resume") }
    tab.key_repeat("f")
    expect_get_ready(tab, if is_paused { 600ms } else { 1200ms })
    tab.key_repeat("f")
    expect not is_hurrying(tab)
    tab.key_up("f")
    tab.key_down("f")
  }

  expect is_hurrying(tab)
}

test "Space is one press while F is held, and the dive goes on hurrying" {
  set_time_limit(120s)
  tab = under_way()
  tab.key_down("f")
  tab.press("space")
  expect is_hurrying(tab) and counts(tab)[0] == "1 par 10"
}

test "F does nothing with Ctrl, Alt or Command, whichever went down first, but works with Shift" {
  set_time_limit(240s)
  tab = under_way()
  for other in ["ctrl", "alt", "meta", "shift"] {
    for (first, second) in [(other, "f"), ("f", other)] {
      tab.key_down(first)
      tab.key_down(second)
      expect is_hurrying(tab) == (other == "shift")
      tab.key_up("f")
      tab.key_up(other)
    }
  }

  expect not is_hurrying(tab) and counts(tab)[0] == "0 par 10"
}

test "a context menu ends a hold of F, since the key could come up unheard" {
  set_time_limit(120s)
  tab = under_way((320, 568))
  tab.key_down("f")
  tab.right_click(css("#sea"))
  expect not is_hurrying(tab)
}

test "F that goes down in the menu, the help or the pause doesn't hurry the dive that follows" {
  set_time_limit(120s)
  place = each("menu", "help", "pause")
  tab = dive_into(:arches, tiny, after: 0ms, frame_rate: 60)
  tab.press("escape")
  if place == "menu" { tab.click("All reefs") }
  if place == "help" { tab.click("How it works") }
  before = tab.screen()
  tab.key_down("f")
  expect tab.screen() == before

  if place == "help" { tab.click("Got it") }
  if place == "menu" { tab.press_in("Dive into Rose Arches", "enter") } else { tab.click("Resume") }
  tab.key_repeat("f")
  expect_get_ready(tab, if place == "menu" { 1200ms } else { 600ms })
  expect not is_hurrying(tab)
}

test "F doesn't hurry the pilot behind the menu, which has no button for it" {
  set_time_limit(120s)
  tab = open_menu(tiny)
  tab.key_down("f")
  expect not tab.is_visible("Hurry")

  // The tour goes on to the next reef once the pilot has finished this one.
  finish = 1s * Chart.survey(:lagoon, 1).route.replay().end.ticks / 60
  wait(finish - 500ms)
  expect tab.name_of(css("#sea")).contains("Glass Lagoon")
  wait(1s)
  expect tab.name_of(css("#sea")).contains("Kelp Gardens")
}

test "however slowly the frames come, a hurried frame is 12 ticks, so no chamber is skipped" {
  set_time_limit(120s)
  tab = under_way()
  tab.set_frame_rate(1)
  tab.key_down("f")

  // A wait ends with a frame of its own, so these are nine frames, and then two at a time.
  wait(8s)
  expect chamber(tab) == 4
  for next in [3, 2, 1] {
    wait(1s)
    expect chamber(tab) == next
  }
}

test "a finger on any part of Hurry is no press, and doesn't keep another finger from pressing" {
  set_time_limit(180s)
  use_a_touch_screen()
  tab = under_way((320, 568))
  box = tab.bounding_box("Hurry")
  tab.finger_down("Hurry", each(4.0, box.width - 4.0), box.height / 2.0)
  wait(50ms)
  expect is_lit(tab) and counts(tab)[0] == "0 par 10"
  tab.finger_down(css("#sea"), 160.0, 250.0, finger: 2)
  tab.finger_up(finger: 2)
  expect is_hurrying(tab) and counts(tab)[0] == "1 par 10"

  // It slides within the button, and then onto the dial.
  tab.finger_move("Hurry", box.width / 2.0, 6.0)
  expect is_hurrying(tab)
  tab.finger_move("Hurry", -80.0, 0.0)
  expect not is_hurrying(tab)
  tab.finger_up()
  expect not is_hurrying(tab) and counts(tab)[0] == "1 par 10"
}

test "the mouse hurries until it's let go or slides off, and Enter then still presses the valve" {
  set_time_limit(120s)
  tab = under_way((568, 320))
  tab.hover("Hurry")
  tab.pointer_down()
  tab.point_at("Hurry", 10.0, 10.0)
  expect is_hurrying(tab)
  if each(false, true) {
    tab.point_at(css(".dial"), 60.0, 60.0)
    expect not is_lit(tab)
  }

  tab.pointer_up()
  expect not is_hurrying(tab) and counts(tab)[0] == "0 par 10"
  tab.press("enter")
  expect counts(tab)[0] == "1 par 10" and not is_lit(tab)
}

test "a pause or starting over ends a hold of the button, and letting go then does nothing" {
  set_time_limit(180s)
  tab = under_way((568, 320))
  for key in ["escape", "r", "z"] {
    tab.hover("Hurry")
    tab.pointer_down()
    expect is_lit(tab)
    tab.press(key)
    if key == "escape" {
      tab.pointer_up()
      expect dialogs(tab) == ["Paused"] and not tab.is_visible("Hurry")
      tab.press("escape")
    }

    expect_get_ready(tab, if key == "escape" { 600ms } else { 1200ms })
    expect not is_hurrying(tab)
    if key != "escape" { tab.pointer_up() }
    expect counts(tab)[0] == "0 par 10"
  }
}

test "in any run of F, the mouse and two fingers, Hurry is lit just while one of them holds it" {
  set_time_limit(240s)
  tab = under_way((320, 568))
  var rng = random.new(1), down = Set<Int>(), lit_steps = 0
  for step in 0..60 {
    // Letting go is the likelier, so that there's often nothing held.
    way = rng.below(4)
    if down.has(way) {
      down.swap_remove(way)
      match way {
        0 => tab.key_up("f")
        3 => tab.pointer_up()
        finger => tab.finger_up(finger: finger)
      }
    } else if rng.below(2) == 0 {
      down.add(way)
      match way {
        0 => tab.key_down("f")
        3 => {
          tab.hover("Hurry")
          tab.pointer_down()
        }
        finger => finger_on(tab, "Hurry", finger: finger, aside: -10.0 * F64(finger))
      }
    }

    expect (step, is_lit(tab)) == (step, not down.is_empty())
    if not down.is_empty() { lit_steps += 1 }
  }

  expect 10 <= lit_steps <= 55 and counts(tab)[0] == "0 par 10"
}

test "a touch that's interrupted ends its hold, and a click with Ctrl begins none" {
  set_time_limit(120s)
  tab = under_way((320, 568))
  finger_on(tab, "Hurry")
  expect is_lit(tab)
  tab.cancel_touch()
  expect not is_lit(tab)
  tab.key_down("ctrl")
  tab.hover("Hurry")
  tab.pointer_down()
  expect not is_hurrying(tab)
}
