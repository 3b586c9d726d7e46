// The rock is met only at five feelers, so the rest of the rim can dip into it a little.
test "a shell that rests on a slope touches it, whichever way the slope runs" {
  (slope, radius) = (each(-0.85, -0.4, 0.0, 0.2, 0.6, 0.85), each(44.0, 60.0))
  wall = Wall { depths: List.filled_by(11, column => 500.0 + slope * 40.0 * F64(column - 5)) }
  (_, bottom) = Reef { floor: wall }.room_at(200.0, radius)
  (top, _) = Reef { roof: wall }.room_at(200.0, radius)
  for height in [500.0 - bottom, top - 500.0] {
    gap = height / (1.0 + slope * slope).sqrt() - radius
    expect -1.5 < gap < 1e-9
  }
}

test "a wall runs straight between its columns, and level past its ends" {
  wall = Wall { depths: [100.0, 140.0, 60.0] }
  expect [-50.0, 0.0, 10.0, 40.0, 70.0, 80.0, 500.0].map(x => wall.depth_at(x))
    == [100.0, 100.0, 110.0, 140.0, 80.0, 60.0, 60.0]
}

test "a vent is strongest at its middle, and has no pull past its edge" {
  reef = Reef { vents: [Vent { x: 1000.0, speed: -40.0 }, Vent { x: 2000.0, speed: 20.0 }] }
  expect [860.0, 935.0, 1000.0, 1065.0, 1140.0, 2000.0].map(x => reef.current_at(x))
    == [0.0, -30.0, -40.0, -30.0, 0.0, 20.0]
}
