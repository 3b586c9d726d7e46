const perfect = Score { pearls: 4, out_of: 4, scrapes: 0, presses: 7, par: 7, times_wound_back: 0 }

fn stars(score: Score) -> List<Star> { Star.all.filter(star => score.earns(star)) }

test "each star is lost by its own mistake, and all of them by a missed pearl" {
  expect stars(perfect) == [:every_pearl, :no_scrapes, :within_par]
  expect stars(Score { ..perfect, scrapes: 1 }) == [:every_pearl, :within_par]
  expect stars(Score { ..perfect, presses: 8 }) == [:every_pearl, :no_scrapes]
  expect stars(Score { ..perfect, pearls: 3, presses: 0 }) == []
}

test "a dive that was wound back earns the first star alone, and takes none away" {
  wound = Score { ..perfect, times_wound_back: each(1, 2) }
  expect stars(wound) == [:every_pearl] and stars(Score { ..wound, pearls: 3 }) == []

  var logbook = Logbook {}
  logbook.record(:lagoon, wound)
  expect logbook.entry(:lagoon) == Entry { pearls: 4, every_pearl: true }
  logbook.record(:lagoon, perfect)
  logbook.record(:lagoon, wound)
  expect Star.all.all(star => logbook.entry(:lagoon).has(star))
}

test "the suggested reef is the first that isn't cleared" {
  var logbook = Logbook {}
  logbook.record(:lagoon, Score { ..perfect, pearls: 3 })
  logbook.record(:kelp, perfect)
  expect logbook.suggestion() == :lagoon
  logbook.record(:lagoon, perfect)
  expect logbook.suggestion() == :arches
  for waters in Waters.all { logbook.record(waters, perfect) }
  expect logbook.suggestion() == :uncharted
}
