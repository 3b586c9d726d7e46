test "the jet fires for the first 24 ticks of every 84" {
  for ticks in 0..168 { expect is_jetting(ticks) == (ticks is 0..=23 | 84..=107) }
}

// No shell hangs at as much as 50°. This one is thrown between 50° up and 50° down, at every pace
// that could rock it further. A pearl that's written off astern is thus never come back to.
test "however the shell is rocked, it never swims backward" {
  half_period = each(1..150)
  var body = Body { position: Vector {} }
  for ticks in 0..1200 {
    forward = if ticks / half_period % 2 == 0 { 882 } else { -882 }
    before = body.position.x
    body.swim(Load { capacity: 1, forward }, is_jetting(ticks), 0.0)
    expect body.position.x > before and body.tilt.to_degrees().abs() < 60.0
  }
}
