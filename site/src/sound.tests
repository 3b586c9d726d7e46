test "the notes rise as the chambers get smaller, by an octave every five" {
  expect note(0) == 220.0 and note(5) == 440.0
  for step in 1..20 { expect note(step) > note(step - 1) }
}
