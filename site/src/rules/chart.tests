import ./dive { Dive, Fate }
import ./pilot { follow }
import ./shell { ticks_per_beat }

test "any seed gives a chart, whose pearls lie on its pilot's track" (waters: Waters, seed: u32) {
  set_time_limit(120s)
  chart = Chart.survey(waters, seed)
  track = chart.route.replay().track
  for pearl in chart.reef().pearls { expect track.any(point => (point - pearl).length() < 15.0) }
}

// The largest shell's reach is 71. Only the next pearl can be caught, so no other may be in reach
// until that one is settled, and the last has to be settled before the finish.
test "pearls come in order, and too far apart to be in reach together" (waters: Waters, seed: u32) {
  set_time_limit(120s)
  reef = Chart.survey(waters, seed).reef()
  stops = [start.x] + reef.pearls.map(pearl => pearl.x) + [reef.finish]
  for i in 1..stops.size { expect stops[i] - stops[i - 1] > 2.0 * 71.0 }
}

test "a seed gives the same reef each time, and another seed gives another" {
  expect Chart.survey(:uncharted, 5) == Chart.survey(:uncharted, 5)
  expect Chart.survey(:uncharted, 5).reef().pearls != Chart.survey(:uncharted, 6).reef().pearls
}

test "the first pearl can't be had without a press" {
  chart = Chart.survey(each(Waters.all), each(0..5))
  idle = Route { reef: chart.reef(), presses: [] }.replay().end
  expect idle.is_over(chart.reef()) and idle.fates.first() == :missed
}

test "the pilot presses in the middle of a beat, and once in a beat at most" {
  presses = Chart.survey(each(Waters.all), each(0..5)).route.presses
  expect presses.all(tick => tick % ticks_per_beat == ticks_per_beat / 2)
  for i in 1..presses.size { expect presses[i] > presses[i - 1] }
}

test "however it's steered, the shell stays out of the rock and reaches the finish" {
  chart = Chart.survey(each(Waters.all), 1)
  reef = chart.reef()
  var rng = random.new(each(0..6)), dive = Dive()
  presses = List.filled_by(rng.below(30), _ => rng.below(5000))
  while not dive.is_over(reef) {
    follow(edit dive, reef, presses)
    (x, y) = (dive.body.position.x, dive.body.position.y)

    // The shell grows by 2 at a pearl, and is moved clear on the next tick.
    margin = dive.radius() - 2.001
    expect reef.roof.depth_at(x) + margin <= y <= reef.floor.depth_at(x) - margin
    expect dive.ticks < 9000
  }

  expect dive.fates.size == chart.waters.pearls
}

// This knows nothing of which pearl is next. It looks at them all on every tick, so it would see
// one that's touched out of turn, or after it has been written off.
test "the pearls that are caught are just those that the shell ever touches" (seed: u16) {
  set_time_limit(120s)
  chart = Chart.survey(:uncharted, seed)
  reef = chart.reef()

  // The pilot's presses come a little early or late, so that there are near misses.
  var rng = random.new(seed), dive = Dive(), is_touched = List.filled(reef.pearls.size, false)
  presses = chart.route.presses.map(tick => tick + rng.below(35) - 17)
  while not dive.is_over(reef) {
    touching = 44.0 + 2.0 * F64(is_touched.count(it => it)) + 11.0
    follow(edit dive, reef, presses)
    for i, pearl in reef.pearls {
      (across, down) = (pearl.x - dive.body.position.x, pearl.y - dive.body.position.y)
      if across * across + down * down <= touching * touching { is_touched[i] = true }
    }
  }

  expect dive.fates == is_touched.map(it => if it { Fate.caught } else { :missed })
  expect dive.shell.fills.size == 7 + is_touched.count(it => it)
}
