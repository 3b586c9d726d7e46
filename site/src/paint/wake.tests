import test_tabs { TestColor }
import ../rules/vector { Vector }
import ../testing/twin { Twin, after_a_miss }

with test_tabs

// The water of Rose Arches has little more green in it than red.
fn has_wake(twin: Twin, point: Vector) -> Bool {
  [-5.0, 5.0].any(y => {
    color = twin.in_sea(point + Vector { y })
    beside = twin.in_sea(point + Vector { y: 4.0 * y })
    15 < (color.g - color.r) - (beside.g - beside.r) < 70
  })
}

// The ticks, of those on the screen and clear of the shell, at which the old track has a dot.
fn dots(twin: Twin, swum: [Vector]) -> List<Int> {
  List.filled_by(50, beat => 14 + 28 * (25 + beat)).filter(tick => {
    tick < swum.size and twin.camera().sees(swum[tick].x, -5.0) and [-4.0, 4.0].any(y => {
      twin.in_sea(swum[tick] + Vector { y }) == TestColor { r: 0x8d, g: 0xff, b: 0xc8, a: 255 }
    })
  })
}

test "the wake is painted where the shell was, with a dot at each press, until it starts over" {
  set_time_limit(240s)
  var twin = after_a_miss((2400, 800))
  swum = copy twin.session.track
  twin.press_z()
  twin.look_while_still(it => {
    expect has_wake(it, swum[1700]) and not has_wake(it, swum[900])
    expect dots(it, swum).is_empty()
  })

  twin.press_z()
  twin.look_while_still(it => {
    expect [900, 1100, 1700, 1970].all(tick => has_wake(it, swum[tick]))
    expect not has_wake(it, swum[500]) and dots(it, swum) == [798, 994]

    // The second pearl is in the sea again.
    pearl = it.in_sea(it.session.chart.reef().pearls[1] - Vector { x: 2.0, y: 2.0 })
    expect pearl == TestColor { r: 255, g: 255, b: 255, a: 255 }
  })

  twin.press_z()
  twin.look_while_still(it => expect not has_wake(it, swum[900]) and dots(it, swum).is_empty())
}
