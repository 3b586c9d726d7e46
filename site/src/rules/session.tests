fn session_in_lagoon(helm: Helm) -> Session { Session(Frozen.of(Chart.survey(:lagoon, 1)), helm) }

test "the pilot's dive is the charted one, whatever the frame rate" {
  var session = session_in_lagoon(:pilot), events = List<Event>()
  frame = each(1.0 / 144.0, 1.0 / 60.0, 0.05, 0.25)
  while not session.is_over() { events.append(session.run(frame)) }

  expect session.dive == session.chart.route.replay().end
  expect events.count(event => event is :caught(_)) == 4
  expect events.count(event => event is :pressed(_)) == session.chart.par()
  expect session.score().earns(:no_scrapes) and session.score().earns(:within_par)
  expect not events.has(:missed) and not events.has(:scraped)
}

test "frames of any lengths swim the ticks that their sum would" (frames: List<u8>) {
  var session = session_in_lagoon(:player), total = 0

  // A 256th of a second is exact in a float.
  for frame in frames[..min(frames.size, 30)] {
    _ = session.run(F64(frame) / 256.0)
    total += frame
    expect session.dive.ticks == total * 60 / 256
  }
}

test "a second holds two beats and one pulse" {
  var session = session_in_lagoon(:player)
  expect session.run(1.0) == [:pulse, :beat, :beat]
}

test "a press says what the chamber has become" {
  var session = session_in_lagoon(:player)
  expect session.press() == :pressed(:empty)
  expect session.press() == :pressed(:full)
}

test "a dive that sinks reports its scrapes and its misses" {
  var session = session_in_lagoon(:player)
  _ = session.run(0.6)
  _ = session.press()
  events = session.run(200.0)
  expect session.dive.scrapes > 0
  expect events.count(event => event == :scraped) == session.dive.scrapes
  expect events.count(event => event == :missed) == 4
}

test "left alone, a player's shell keeps its water, even on the ticks when the pilot pressed" {
  var session = session_in_lagoon(:player)
  events = session.run(200.0)
  expect session.is_over() and session.dive.presses == 0
  expect not events.any(event => event is :pressed(_))

  // It happens to drift into one pearl.
  expect session.dive.shell.fills == [:empty, :full, :empty, :empty, :full, :full, :empty, :empty]
}

test "a dive that's over takes no more presses and no more time" {
  var session = session_in_lagoon(each(Helm.all))
  _ = session.run(200.0)
  finished = copy session
  expect session.press() is none and session.run(1.0) == [] and session == finished
}
