// The rock that's seen is the rock that's scraped.
import test_tabs
import ../game { Atlas }
import ../playing { FixedAtlas, counts }
import ../twin { Twin }

with test_tabs

fn expect_rock_at_first_scrape(number: Int, tick: Int) {
  var twin = Twin(:uncharted, number: number)
  twin.swim_to(tick - 1)
  expect counts(twin.tab)[1] == "0"
  twin.swim_to(tick)
  expect counts(twin.tab)[1] == "1"

  twin.tab.press("escape")
  twin.look_while_still(it => {
    // Silt has the crust's color and fills the gap, so this looks for the dark rock behind the
    // crust. That's 7 units in from the tip of the roof, and far less blue than the water there.
    above = List.filled_by(51, i => Vector.at_angle(F64(2 * i - 140).to_radians()))
    reach = it.session.dive.radius() + 3.0 + 7.0
    expect above.any(way => it.in_sea(it.session.position() + way * reach).b < 140)
  })
}

test "in Uncharted No. 9463, rock shows within 3 units of the ring at the first scrape"
    with Atlas = FixedAtlas { number: 9463 } {
  set_time_limit(120s)
  expect_rock_at_first_scrape(9463, 708)
}

test "in Uncharted No. 10728, rock shows within 3 units of the ring at the first scrape"
    with Atlas = FixedAtlas { number: 10_728 } {
  set_time_limit(120s)
  expect_rock_at_first_scrape(10_728, 1248)
}
