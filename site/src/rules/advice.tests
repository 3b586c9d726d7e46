import ./chart { Chart }
import ./dive { start }
import ./reef { Wall }
import ./waters { Waters }

// The advice for a new dive, with a pearl this far from the start.
fn advice_for(x: F64, y: F64, floor: F64 = 5000.0) -> Advice {
  reef = Reef { pearls: [start + Vector { x, y }], floor: Wall { depths: [floor] } }
  advise(Dive(), reef, Forecast(Dive(), reef, 6))
}

test "the advice follows from where the pearl is" {
  expect advice_for(300.0, 0.0) == :on_course

  // Draining the outermost chamber climbs, and flooding the next one dives.
  expect advice_for(250.0, -200.0) == :press_now
  expect advice_for(300.0, 170.0) == :wait_for(6)

  // These are out of sight, so the chamber is chosen by the slope that it gives.
  expect advice_for(900.0, 300.0) == :wait_for(5)
  expect advice_for(900.0, 480.0) == :wait_for(6)
  expect advice_for(600.0, -370.0) == :close_in
  expect advice_for(900.0, 20.0) == :hold
  expect advice_for(900.0, 20.0, floor: start.y + 46.0) == :rock_ahead
}

test "there's nothing to aim for after the last pearl" {
  expect advise(Dive(), Reef {}, Forecast(Dive(), Reef {}, 6)) == :all_done
}

// Plays as a person might, who looks at the advice at one moment in each beat.
fn follow_advice(chart: Chart, moment: Int) -> Dive {
  var dive = Dive()
  while not dive.is_over(chart.reef()) {
    if dive.shell.dwell == moment {
      advice = advise(dive, chart.reef(), Forecast(dive, chart.reef(), chart.waters.sight))
      if advice is :press_now | :close_in { dive.press() }
    }

    dive.advance(chart.reef())
  }

  dive
}

test "the advice clears each guided reef, whether it's taken early or late in a beat" {
  waters = each(Waters.all.filter(it => it.is_guided()))
  chart = Chart.survey(waters, each(1, waters.seed))
  expect follow_advice(chart, each(2, 8, 14, 20, 26)).pearls_caught() == chart.waters.pearls
}

test "the words promise a pearl only for the advice that catches one" {
  expect Advice.press_now.words() == "Press now!"
  expect Advice.on_course.words() == "On course for the pearl. Leave the valve alone."
  expect Advice.wait_for(3).words() == "Wait for the valve to reach chamber 3…"
  for advice in [Advice.close_in, :rock_ahead, :hold, :all_done] {
    expect advice.words() != "Press now!" and not advice.words().contains("pearl")
  }
}
