import ./reef { Reef }

fn session_in_lagoon(helm: Helm) -> Session { Session(Frozen.of(Chart.survey(:lagoon, 1)), helm) }

test "the pilot's dive is the charted one, whatever the frame rate" {
  var session = session_in_lagoon(:pilot), events = List<Event>()
  frame = each(1.0 / 144.0, 1.0 / 60.0, 0.05, 0.25)
  while not session.is_over() { events.append(session.run(frame)) }

  expect session.dive == session.chart.route.replay().end
  expect events.count(event => event is :caught(_)) == 4
  expect events.count(event => event is :pressed(_)) == session.chart.par()
  expect session.score().earns(:no_scrapes) and session.score().earns(:within_par)
  expect not events.has(:missed) and not events.has(:scraped)
}

test "frames of any lengths swim the ticks that their sum would" (frames: List<u8>) {
  var session = session_in_lagoon(:player), total = 0

  // A 256th of a second is exact in a float.
  for frame in frames[..min(frames.size, 30)] {
    _ = session.run(F64(frame) / 256.0)
    total += frame
    expect session.dive.ticks == total * 60 / 256
  }
}

test "a second holds two beats and one pulse" {
  var session = session_in_lagoon(:player)
  expect session.run(1.0) == [:pulse, :beat, :beat]
}

test "a press says what the chamber has become" {
  var session = session_in_lagoon(:player)
  expect session.press() == :pressed(:empty)
  expect session.press() == :pressed(:full)
}

test "a dive that sinks reports its scrapes and its misses" {
  var session = session_in_lagoon(:player)
  _ = session.run(0.6)
  _ = session.press()
  events = session.run(200.0)
  expect session.dive.scrapes > 0
  expect events.count(event => event == :scraped) == session.dive.scrapes
  expect events.count(event => event == :missed) == 4
}

test "left alone, a player's shell keeps its water, even on the ticks when the pilot pressed" {
  var session = session_in_lagoon(:player)
  events = session.run(200.0)
  expect session.is_over() and session.dive.presses == 0
  expect not events.any(event => event is :pressed(_))

  // It happens to drift into one pearl.
  expect session.dive.shell.fills == [:empty, :full, :empty, :empty, :full, :full, :empty, :empty]
}

test "a dive that's over takes no more presses and no more time" {
  var session = session_in_lagoon(each(Helm.all))
  _ = session.run(200.0)
  finished = copy session
  expect session.press() is none and session.run(1.0) == [] and session == finished
}

const pilots_presses = [266, 406, 798, 994, 1498, 2002, 2282, 2590, 3206, 3430]

fn session_in_arches(helm: Helm) -> Session { Session(Frozen.of(Chart.survey(:arches, 13)), helm) }

// Swims up to a tick or the finish, with a press for each time that a tick on the way is listed.
fn swim_to(edit session: Session, end: Int, presses: [Int] = []) {
  while session.dive.ticks < end and not session.is_over() {
    for _ in 0..presses.count(tick => tick == session.dive.ticks) { _ = session.press() }
    _ = session.run(1.0 / 60.0)
  }
}

fn in_arches(end: Int, presses: [Int]) -> Session {
  var session = session_in_arches(:player)
  swim_to(edit session, end, presses)
  session
}

fn full_chambers(session: Session) -> List<Int> {
  fills = session.dive.shell.fills
  List.filled_by(fills.size, i => fills.size - i).filter(it => fills[fills.size - it] == :full)
}

test "winding back after a miss returns to the last catch, and the pilot's presses go on from there" {
  var session = in_arches(1980, pilots_presses[..4])
  expect session.chart.route.presses == pilots_presses
  expect session.bookmarks.map(mark => mark.ticks) == [681, 1202]
  expect session.dive.fates == [:caught, :caught, :missed] and session.dive.scrapes == 1

  expect session.way_back() == 2 and session.wind_back()
  expect (session.dive.body.position - Vector { x: 2273.0, y: 180.0 }).length() < 1.0
  expect session.dive.shell.fills.size == 9 and full_chambers(session) == [8, 5, 4, 3, 1]
  expect session.dive.fates == [:caught, :caught]
  expect (session.dive.ticks, session.dive.presses, session.dive.scrapes) == (1202, 4, 0)

  swim_to(edit session, 9000, pilots_presses)
  expect session.dive.ticks == 3740 and session.dive == session.chart.route.replay().end
  expect session.track[..3740] == session.chart.route.replay().track
  expect session.score()
    == Score { pearls: 6, out_of: 6, scrapes: 0, presses: 10, par: 10, times_wound_back: 1 }
}

test "winding back again at once goes one pearl further, until there's none" {
  var session = in_arches(1980, pilots_presses[..4])
  expect session.wind_back() and session.wind_back()
  expect session.dive.shell.fills.size == 8 and full_chambers(session) == [5, 4, 3]
  expect session.dive.presses == 2 and session.times_wound_back == 2

  at_first_pearl = copy session
  expect not session.wind_back() and session == at_first_pearl
}

test "a bookmark can be reached once it's 60 ticks behind" {
  (tick, pearl) = each((740, none), (741, some(1)), (1261, some(1)), (1262, some(2)))
  expect in_arches(tick, pilots_presses[..4]).way_back() == pearl
}

test "a scrape from before the bookmark is kept" {
  var session = in_arches(1500, [14, 210])
  expect session.dive.scrapes == 2 and session.wind_back()
  expect (session.dive.ticks, session.dive.presses, session.dive.scrapes) == (669, 2, 1)
}

test "a catch that comes after a miss isn't bookmarked" {
  late = in_arches(9000, pilots_presses[..5])
  expect late.dive.fates == [:caught, :caught, :caught, :missed, :missed, :caught]
  expect late.way_back() == 3

  idle = in_arches(1920, [])
  expect idle.dive.fates == [:missed, :missed, :caught] and idle.way_back() is none
}

test "a press on the very tick of a catch comes after its bookmark" {
  var session = in_arches(800, [266, 406, 681])
  expect session.dive.presses == 3 and session.wind_back()
  expect session.dive == in_arches(681, [266, 406]).dive and session.press_ticks == [266, 406]
}

test "the wake is what was given up, and grows until the dive swims on" {
  var session = in_arches(1980, pilots_presses[..4])
  swum = copy session.track
  expect session.wake is none and session.wind_back()
  expect session.wake == Wake { tick: 1202, track: swum[1202..], presses: [] }

  if each(false, true) {
    swim_to(edit session, 1203)
    expect session.wind_back()
    expect session.wake
      == Wake { tick: 681, track: swum[681..=1203], presses: [swum[798], swum[994]] }
  } else {
    expect session.wind_back()
    expect session.wake == Wake { tick: 681, track: swum[681..], presses: [swum[798], swum[994]] }
  }
}

test "a wake that's lengthened keeps its dots" {
  var session = in_arches(2100, pilots_presses)
  swum = copy session.track
  expect session.wind_back() and session.wind_back() and session.wind_back()
  expect session.wake?.presses == pilots_presses[2..6].map(tick => swum[tick])
}

test "the pilot can't be wound back" {
  var session = session_in_arches(:pilot)
  _ = session.run(30.0)
  expect session.dive.pearls_caught() == 3 and not session.wind_back()
}

type Move = follow_the_pilot(u8) | drift(u8) | press | wind_back

// The model keeps nothing but the ticks of its presses, and swims them again from the start.
data Model { presses: List<Int> = [], ticks: Int = 0 }

// The dive as it was on each tick, before any presses on that tick.
fn Model.history(self, reef: Reef) -> List<Dive> {
  var dive = Dive(), history = List.filled(1, Dive())
  for tick in 0..@ticks {
    for _ in 0..@presses.count(it => it == tick) { dive.press() }
    dive.advance(reef)
    history.push(dive)
  }

  history
}

fn Model.wind_back(edit self, reef: Reef) {
  history = @history(reef)
  for tick in reverse 1..=@ticks - 60 {
    fates = history[tick].fates
    if fates != history[tick - 1].fates and fates.all(fate => fate == :caught) {
      self = Model { presses: @presses.filter(it => it < tick), ticks: tick }
      return
    }
  }
}

test "however it's wound back, a dive is the one that its kept presses make" (moves: List<Move>) {
  set_time_limit(120s)
  var session = in_arches(1250, pilots_presses)
  var model = Model { presses: pilots_presses[..4], ticks: 1250 }
  for move in moves[..min(moves.size, 12)] {
    match move {
      :follow_the_pilot(time) => {
        swim_to(edit session, model.ticks + 5 * Int(time), pilots_presses)
        model.presses.extend(pilots_presses.filter(it => model.ticks <= it < session.dive.ticks))
        model.ticks = session.dive.ticks
      }
      :drift(time) => {
        swim_to(edit session, model.ticks + time)
        model.ticks = session.dive.ticks
      }
      :press => if session.press() is not none { model.presses.push(model.ticks) }
      :wind_back => {
        _ = session.wind_back()
        model.wind_back(session.chart.reef())
      }
    }
  }

  history = model.history(session.chart.reef())
  var end = copy history[model.ticks]
  for _ in 0..model.presses.count(it => it == model.ticks) { end.press() }
  expect session.dive == end and session.press_ticks == model.presses
  expect session.track == history.map(dive => dive.body.position)
}
