// The shell stays in plain view, whatever is written over the sea.
import random
import test_tabs { BoundingBox, BrowserTab, css }
import ./game { Atlas }
import ./paint/camera { Camera }
import ./paint/numbers { place_numbers }
import ./rules/vector { Vector }
import ./testing/pixels { lane_of }
import ./testing/screens { screens, tiny }
import ./testing/steps { FixedAtlas, dive_into }
import ./testing/twin { Twin }

with test_tabs

// The square round a circle of the sea.
fn square(camera: Camera, center: Vector, radius: F64) -> BoundingBox {
  corner = camera.on_screen(center - Vector { x: radius, y: radius })
  side = 2.0 * radius * camera.scale
  BoundingBox { x: corner.x, y: corner.y, width: side, height: side }
}

// Everything that a dive puts over the sea.
fn covers(tab: BrowserTab) -> List<BoundingBox> {
  tab.bounding_boxes(css(".hud > *, .back, .hurry, .instruments > *, .message p"))
}

fn is_in_view(box: BoundingBox, screen: BoundingBox, boxes: [BoundingBox]) -> Bool {
  0.0 <= box.x <= screen.width - box.width
    and 0.0 <= box.y <= screen.height - box.height
    and not boxes.any(other => other.overlaps(box))
}

// The ring's stroke reaches up to 3 units past its radius.
fn expect_ring_in_view(twin: Twin) {
  (center, radius) = (twin.session.position(), twin.session.dive.radius())
  ring = square(twin.camera(), center, radius + 3.0)
  expect is_in_view(ring, twin.tab.bounding_box(css("#sea")), covers(twin.tab))

  // The page has the shell there too, since its stripes are far redder than any water or sky.
  expect List.filled_by(12, i => Vector.at_angle(F64(i) * 0.2) * (0.8 * radius)).any(offset => {
    color = twin.in_sea(center + offset)
    color.r > color.b + 90
  })
}

// Drains the largest chamber on the dive's first tick.
fn press_at_once(edit twin: Twin) {
  twin.press_r()
  twin.wait_until_moving()
  twin.press()
}

test "on an upright phone, the advice is clear of a floating shell, its lines and their numbers" {
  set_time_limit(240s)
  var twin = Twin(:lagoon, each((320, 568), (375, 667), (390, 844)))
  press_at_once(edit twin)
  for _ in 0..120 { twin.run_frame() }
  expect twin.session.dive.body.position.y < 44.0
  twin.look(it => {
    expect_ring_in_view(it)
    (advice, camera, forecast) =
      (it.tab.bounding_box(css(".message p")), it.camera(), it.forecast())
    for point in forecast.unpressed.shown() + forecast.pressed.shown() {
      expect not advice.overlaps(square(camera, point, 4.0))
    }

    for number in place_numbers(forecast, 1, 1.6) {
      expect not advice.overlaps(square(camera, number.place.center, number.place.radius))
    }

    others = covers(it.tab).filter(box => box != advice)
    expect is_in_view(advice, it.tab.bounding_box(css("#sea")), others)
  })
}

test "on a phone on its side, the shell rises as far as it can and the title never hides it"
    with Atlas = FixedAtlas { number: 53_233 } {
  set_time_limit(240s)
  var twin = Twin(:uncharted, each((568, 320), (667, 375)), number: 53_233)
  press_at_once(edit twin)
  for _ in 0..12 {
    for _ in 0..9 { twin.run_frame() }
    twin.look(it => expect_ring_in_view(it))
  }

  expect twin.session.track.any(point => point.y == 14.0)
  twin.look(it => {
    expect it.tab.texts(css("h1")) == ["Uncharted No. 53233"]
    expect not it.tab.overflows_horizontally(css(".plaque, h1, .pearls"))
    boxes = covers(it.tab)
    for plaque in it.tab.bounding_boxes(css(".plaque")) {
      expect is_in_view(
        plaque,
        it.tab.bounding_box(css("#sea")),
        boxes.filter(box => box != plaque),
      )
    }
  })
}

// Tries the shell at every depth, with its pearl at either extreme. The camera's focus leads it by
// 45 units when it stands still, and falls up to 20 behind at the end of a pulse.
fn is_any_shell_hidden(tab: BrowserTab) -> Bool {
  (screen, lane, boxes) = (tab.bounding_box(css("#sea")), lane_of(tab), covers(tab))
  for depth in 14..=874 by 20 {
    for (radius, lead) in [(44.0, 45.0), (60.0, 45.0), (44.0, -20.0), (60.0, -20.0)] {
      for pearl in [90.0, 670.0] {
        shell = Vector { x: 2000.0, y: F64(depth) }
        focus = Vector { x: shell.x + lead, y: (shell.y + pearl) / 2.0 }
        camera = Camera(Vector { x: screen.width, y: screen.height }, lane, focus, shell, radius)
        if not is_in_view(square(camera, shell, radius + 3.0), screen, boxes) { return true }
      }
    }
  }

  false
}

// Making room for the shell mustn't push its pearl off the screen.
fn is_any_pearl_out_of_sight(tab: BrowserTab) -> Bool {
  (sea, lane) = (tab.bounding_box(css("#sea")), lane_of(tab))
  [(14.0, 670.0), (822.0, 90.0)].any(((depth, pearl_depth)) => {
    (shell, pearl) = (Vector { y: depth }, Vector { x: 700.0, y: pearl_depth })
    focus = Vector { y: (depth + pearl_depth) / 2.0 }
    camera = Camera(Vector { x: sea.width, y: sea.height }, lane, focus, shell, 44.0)
    not is_in_view(square(camera, pearl, 11.0), sea, [])
  })
}

test "on any screen, nothing covers a shell of any size at any depth"
    with Atlas = FixedAtlas { number: 88_888 } {
  set_time_limit(240s)

  // This has the longest title, wide counts and the longest message.
  tab = dive_into(:uncharted, tiny)
  for _ in 0..20 { tab.press("space") }
  tab.press("escape")
  tab.click("Resume")

  // Most of the drawn screens are small, since that's where there's little room.
  var rng = random.new(1), sizes = screens.map(it => it)
  for _ in 0..40 {
    short = 320 + rng.below(1 + rng.below(1200))
    long = max(short, 568) + rng.below(1 + rng.below(1400))
    sizes.extend([(short, long), (long, short)])
  }

  var hiding = List<(Int, Int)>()
  for (width, height) in sizes {
    tab.resize(width, height)
    if is_any_shell_hidden(tab) or is_any_pearl_out_of_sight(tab) { hiding.push((width, height)) }
  }

  expect hiding == []
}
