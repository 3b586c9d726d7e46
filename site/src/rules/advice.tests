import ./dive { start }
import ./reef { Wall }
import ./vector { Vector }

// The advice for a new dive, with a pearl this far from the start.
fn advice_for(x: F64, y: F64, floor: F64 = 5000.0) -> Advice {
  reef = Reef { pearls: [start + Vector { x, y }], floor: Wall { depths: [floor] } }
  advise(Dive(), reef, Forecast(Dive(), reef, 6))
}

test "the advice follows from where the pearl is" {
  expect advice_for(300.0, 0.0) == :on_course

  // Draining the outermost chamber climbs, and flooding the next one dives.
  expect advice_for(250.0, -200.0) == :press_now
  expect advice_for(300.0, 170.0) == :wait_for(6)
  expect advice_for(900.0, 300.0) == :go_deeper
  expect advice_for(900.0, -300.0) == :go_higher
  expect advice_for(900.0, 20.0) == :hold
  expect advice_for(900.0, 20.0, floor: start.y + 46.0) == :rock_ahead
}

test "there's nothing to aim for after the last pearl" {
  expect advise(Dive(), Reef {}, Forecast(Dive(), Reef {}, 6)) == :all_done
}
