// The windows that the page is tested in.

// From the smallest up, both ways round, and on each side of the widths where the layout changes.
pub const screens = [
  (320, 568),
  (320, 800),
  (360, 740),
  (375, 667),
  (390, 844),
  (561, 568),
  (568, 320),
  (640, 568),
  (701, 568),
  (740, 360),
  (768, 1024),
  (901, 568),
  (1280, 800),
]
