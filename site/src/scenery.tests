import ./rules/chart { Chart }

fn new_session() -> Session { Session(Frozen.of(Chart.survey(:lagoon, 1)), :player) }

test "the jet's bubbles stream out astern, and are gone in a few seconds" {
  session = new_session()
  var scenery = Scenery(session)
  scenery.notice(:pulse, session)
  scenery.run(0.1, session)
  expect scenery.specks.size == 14
  expect scenery.specks.all(
    speck => speck.position.x < session.position().x - session.dive.radius()
  )

  for _ in 0..30 { scenery.run(0.1, session) }
  expect scenery.specks.is_empty()
}

test "a new chamber slides into view within half a second" {
  session = new_session()
  var scenery = Scenery(session)
  scenery.notice(:caught(session.position()), session)
  expect scenery.newness == 1.0
  for _ in 0..5 { scenery.run(0.1, session) }
  expect scenery.newness == 0.0
}
