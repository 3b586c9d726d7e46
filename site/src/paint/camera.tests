fn whole(screen: Vector) -> Rect { Rect { x: 0.0, y: 0.0, width: screen.x, height: screen.y } }

test "every screen shows the shell, and a pearl that's 700 ahead at any depth" {
  screen = each(
    Vector { x: 1280.0, y: 720.0 },
    Vector { x: 390.0, y: 844.0 },
    Vector { x: 844.0, y: 390.0 },
    Vector { x: 900.0, y: 800.0 },
    Vector { x: 768.0, y: 1024.0 },
    Vector { x: 3440.0, y: 1440.0 },
  )
  shell = Vector { x: 2000.0, y: each(14.0, 400.0, 820.0) }
  pearl = Vector { x: 2700.0, y: each(90.0, 670.0) }
  camera =
    Camera(screen, whole(screen), Vector { x: shell.x, y: (shell.y + pearl.y) / 2.0 }, shell, 44.0)
  for pixel in [shell, pearl].map(point => camera.on_screen(point)) {
    expect 0.0 < pixel.x < screen.x and 0.0 < pixel.y < screen.y
  }
}

test "a row of slots covers the screen" {
  (screen, shell) = (Vector { x: 1280.0, y: 720.0 }, Vector { x: each(0.0, 5432.1), y: 400.0 })
  camera = Camera(screen, whole(screen), shell, shell, 44.0)
  slots = camera.slots(40.0, 0.0, pace: each(1.0, 0.3))
  expect slots[0].x <= camera.corner.x and slots[slots.size - 1].x >= camera.right()
}
