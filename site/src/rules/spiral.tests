// Whether a ray from the point crosses the polygon's edge an odd number of times.
fn encloses(corners: [Vector], point: Vector) -> Bool {
  var is_inside = false
  for i, a in corners {
    b = corners[(i + 1) % corners.size]
    if (a.y > point.y) == (b.y > point.y) { continue }
    if point.x < a.x + (b.x - a.x) * (point.y - a.y) / (b.y - a.y) { is_inside = not is_inside }
  }

  is_inside
}

test "a chamber's size and middle agree with a count of the dots inside its outline" {
  place = each(0..most_chambers)
  corners = outline(F64(place), F64(place + 1))
  near = spot(F64(place) + 0.5, 0.5)
  gap = (near - pole).length() / 80.0
  var dots = 0.0, total = Vector {}
  for row in -80..80 {
    for column in -80..80 {
      dot = near + Vector { x: F64(column), y: F64(row) } * gap
      if not encloses(corners, dot) { continue }
      dots += 1.0
      total += dot
    }
  }

  chamber = chambers[place]
  expect (dots * gap * gap * 1e6 / F64(chamber.volume)).is_near(1.0, 0.01)
  expect (total.x / dots * 1000.0).is_near(F64(chamber.forward), 2.0)
  expect (total.y / dots * 1000.0).is_near(F64(chamber.down), 2.0)
}

test "a point on the valve's rail lies in its own chamber and in no other" {
  (place, share) = (each(0..most_chambers), each(0.02, 0.5, 0.98))
  point = spot(F64(place) + share, rail)
  for other in 0..most_chambers {
    expect encloses(outline(F64(other), F64(other + 1)), point) == (other == place)
  }
}

test "the largest chamber is at the bow, and others lie toward the stern" {
  expect chambers[0].forward > 400 and chambers[4].forward < -400
  expect chambers[0].volume > 30 * chambers[most_chambers - 1].volume
}

// Pearls and rock meet the shell at a circle, which is fair only if the picture stays close to it.
test "from its mouth round to its hood, the shell's rim is within a quarter of its radius" {
  for step in 0..=65 {
    expect 0.75 < spot(mouth + F64(step) / 10.0, 1.0).length() < 1.25
  }
}
