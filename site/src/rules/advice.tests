import random
import ./body { Body, is_jetting }
import ./chart { Chart }
import ./dive { Fate, start }
import ./pilot { follow }
import ./reef { Wall }
import ./session { Session }
import ./waters { Waters }

// The advice for a new dive, with a pearl this far from the start.
fn advice_for(x: F64, y: F64, floor: F64 = 5000.0) -> Advice {
  reef = Reef { pearls: [start + Vector { x, y }], floor: Wall { depths: [floor] } }
  advise(Dive(), reef, Forecast(Dive(), reef, 6))
}

test "the advice follows from where the pearl is" {
  expect advice_for(300.0, 0.0) == :on_course

  // Draining the outermost chamber climbs, and flooding the next one dives.
  expect advice_for(250.0, -200.0) == :press_now
  expect advice_for(300.0, 170.0) == :wait_for(6)

  // These are out of sight, so the chamber is chosen by the slope that it gives.
  expect advice_for(900.0, 300.0) == :wait_for(5)
  expect advice_for(900.0, 480.0) == :wait_for(6)
  expect advice_for(600.0, -370.0) == :close_in
  expect advice_for(900.0, 20.0) == :hold
  expect advice_for(900.0, 20.0, floor: start.y + 46.0) == :rock_ahead

  // This one is too near and too deep for any press.
  expect advice_for(20.0, 300.0) == :no_way
  expect advice_for(20.0, 300.0, floor: start.y + 46.0) == :rock_ahead
}

test "there's nothing to aim for after the last pearl" {
  expect advise(Dive(), Reef {}, Forecast(Dive(), Reef {}, 6)) == :all_done
}

test "the words promise a pearl only for the advice that catches one" {
  expect Advice.press_now.words() == "Press now!"
  expect Advice.on_course.words() == "On course for the pearl. Leave the valve alone."
  expect Advice.wait_for(3).words() == "Wait for the valve to reach chamber 3…"
  expect Advice.no_way.words() == "No way to the pearl is in sight."
  for advice in [Advice.close_in, :rock_ahead, :hold, :all_done] {
    expect advice.words() != "Press now!" and not advice.words().contains("pearl")
  }
}

// A player makes their `own` presses before the tick `heeding_from`. From then on, they press at
// one `moment` of each beat if the advice says to. They look then, and every so many ticks between.
data Player {
  own: List<Int> = [],
  heeding_from: Int = 0,
  moment: Int = 14,
  looking_every: Int = 14,
}

// A dive with advice, with the ticks of the presses that the advice asked for, and what it said
// each time that it was looked at.
data Lesson {
  reef: Reef,
  sight: Int,
  dive: Dive = Dive(),
  presses: List<Int> = [],
  heard: List<(Int, Advice)> = [],
}

fn Lesson.new(waters: Waters, seed: Int? = none) -> Lesson {
  Lesson { reef: Chart.survey(waters, seed else waters.seed).reef(), sight: waters.sight }
}

fn Lesson.advance(edit self, player: Player) {
  is_heeding = @dive.ticks >= player.heeding_from
  if (@dive.ticks - player.moment) % player.looking_every == 0 {
    advice = advise(@dive, @reef, Forecast(@dive, @reef, @sight))
    @heard.push((@dive.ticks, advice))
    if is_heeding and @dive.shell.dwell == player.moment and advice is :press_now | :close_in {
      @presses.push(@dive.ticks)
    }
  }

  follow(edit @dive, @reef, if is_heeding { @presses } else { player.own })
}

fn Lesson.swim(edit self, player: Player) {
  while not @dive.is_over(@reef) { @advance(player) }
}

// The most ticks that "Hold steady" can have stayed for, between two looks that saw something else.
fn Lesson.longest_hold(self) -> Int {
  var since = -1, longest = 0
  for (tick, advice) in @heard {
    longest = max(longest, tick - since - 1)
    if advice != :hold { since = tick }
  }

  longest
}

test "the advice clears each guided reef, whether it's taken early or late in a beat" {
  waters = each(Waters.all.filter(it => it.is_guided()))
  var lesson = Lesson(waters, seed: each(1, waters.seed))
  lesson.swim(Player { moment: each(2, 8, 14, 20, 26), looking_every: 28 })
  expect lesson.dive.pearls_caught() == waters.pearls
}

test "the advice brings back a player who has missed a cue, or pressed too soon" {
  set_time_limit(120s)
  (waters, own, heeding_from, least) =
    each((Waters.kelp, [70, 826][..], 1260, 4), (Waters.lagoon, [2][..], 720, 2))
  var lesson = Lesson(waters)
  lesson.swim(Player { own, heeding_from })
  expect lesson.dive.pearls_caught() >= least
}

test "the advice catches a third pearl that takes two presses, as the shell heads for the surface" {
  set_time_limit(120s)
  (waters, own) = each((Waters.kelp, [70, 686, 826][..]), (Waters.lagoon, [98, 238, 322, 826][..]))
  var lesson = Lesson(waters)
  lesson.swim(Player { own, heeding_from: 827 })
  expect lesson.dive.fates[2] == :caught
}

test "it does so too for a player who lets that pearl go by, and winds back" {
  set_time_limit(120s)
  var session = Session(Frozen.of(Chart.survey(:kelp, Waters.kelp.seed)), :player)
  while not session.dive.has_missed() {
    if session.dive.ticks is 70 | 686 | 826 { _ = session.press() }
    tick = session.dive.ticks
    while session.dive.ticks == tick { _ = session.run(0.01) }
  }

  expect session.wind_back() and session.dive.fates == [:caught, :caught]
  var lesson = Lesson { ..Lesson(:kelp), dive: session.dive }
  lesson.swim(Player {})
  expect lesson.dive.fates[2] == :caught
}

test "a player who stops pressing is told when there's no way, and not to hold steady for long" {
  set_time_limit(120s)
  var lesson = Lesson(:kelp)
  lesson.swim(Player { own: [70, 826], heeding_from: 9000 })
  expect lesson.dive.fates == [Fate.caught, :caught, :missed, :missed, :missed]
  expect lesson.longest_hold() <= 300
  expect lesson.heard.any(((_, advice)) => advice == :no_way)
}

test "followed from the start, the advice asks for these presses, and always has something to offer" {
  set_time_limit(240s)
  (waters, presses) = each(
    (Waters.lagoon, [70, 658, 1274, 1750, 1778][..]),
    (Waters.kelp, [70, 826, 1246, 1302, 1750, 2338][..]),
  )
  var lesson = Lesson(waters)
  lesson.swim(Player { looking_every: 1 })
  expect lesson.presses == presses and lesson.dive.pearls_caught() == waters.pearls
  expect lesson.heard.all(((_, advice)) => advice != :no_way)
}

test "whatever a player presses, and whether or not they listen, no hold lasts five seconds" (
  seed: Int,
  is_in_kelp: Bool,
  is_heeded: Bool,
) {
  set_time_limit(240s)
  var rng = random.new(seed), lesson = Lesson(if is_in_kelp { :kelp } else { :lagoon })
  until = 200 + rng.below(2000)
  own = List.filled_by(1 + rng.below(12), _ => rng.below(until))
  lesson.swim(Player { own, heeding_from: if is_heeded { until } else { 9000 } })
  expect lesson.longest_hold() <= 300
}

// A dive in open water that has grown to this many chambers. The set bits of `flooded` say which
// are full.
fn dive_with(chambers: Int, flooded: Int) -> Dive {
  reef = Reef { pearls: List.filled(chambers - 7, start) }
  var dive = Dive()
  while dive.ticks < 28 * (chambers + 1) {
    is_wanted = (flooded >> dive.shell.valve) & 1 == 1
    if (dive.shell.fills[dive.shell.valve] == :full) != is_wanted { dive.press() }
    dive.advance(reef)
  }

  dive
}

// A hold ends once the dotted line reaches the pearl, so this bounds it for every dive.
test "the dotted line of even the slowest shell reaches each guided pearl within five seconds" {
  set_time_limit(120s)
  waters = each(Waters.all.filter(it => it.is_guided()))
  chart = Chart.survey(waters, waters.seed)
  for i, pearl in chart.reef().pearls {
    loads = List.filled_by(1 << (7 + i), flooded => dive_with(7 + i, flooded).shell.load())
    steepest = loads.max_by(load => load.tilt().abs()) else panic("there are no shells")

    // It sets off from rest, wherever the last pearl could first be touched, at any point of a
    // pulse.
    from = if i == 0 { start.x } else { chart.reef().pearls[i - 1].x - 65.0 }
    for phase in 0..(if i == 0 { 1 } else { 84 }) {
      var body = Body { position: Vector { x: from }, tilt: steepest.tilt() }, ticks = 0
      while body.position.x < pearl.x {
        body.swim(steepest, is_jetting(phase + ticks), 0.0)
        ticks += 1
      }

      // The line has a point on every sixth tick.
      expect ticks + 6 - 60 * chart.waters.sight <= 300
    }
  }
}

type Growth = Int where 0 <= it <= 4

test "the advice gets any shell off the surface, however many presses that takes" (
  growth: Growth,
  flooded: u16,
  beats: u8,
) {
  set_time_limit(240s)
  var dive = dive_with(7 + growth, Int(flooded))
  caught = List.filled(growth, start)
  for _ in 0..28 * (50 + Int(beats) % 11) { dive.advance(Reef { pearls: caught }) }
  if dive.body.position.y > 14.0 { return }

  pearl = Vector { x: dive.body.position.x + 800.0, y: 400.0 }
  var lesson = Lesson { reef: Reef { pearls: caught + [pearl] }, sight: 8, dive }
  while lesson.dive.next_pearl(lesson.reef) is not none {
    lesson.advance(Player { looking_every: 28 })
  }

  expect lesson.dive.body.position.y > 150.0
}

test "a shell that's sinking past a pearl isn't told to wait for a press that comes too late" {
  var dive = dive_with(7, each(0..128))
  for _ in 0..84 {
    dive.advance(Reef {})
    reef = Reef { pearls: [dive.body.position + Vector { x: -1.0, y: 300.0 }] }
    if dive.shell.dwell == 0 {
      expect advise(dive, reef, Forecast(dive, reef, 8)) == :no_way
    }
  }
}
