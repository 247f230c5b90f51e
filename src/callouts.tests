const plot = Area { left: 100.0, top: 100.0, right: 700.0, bottom: 400.0 }

fn overlap(a: Area, b: Area) -> Bool {
  a.left < b.right and b.left < a.right and a.top < b.bottom and b.top < a.bottom
}

test "labels for one spot stay on the plot and off each other" {
  target = Spot { x: each(100.0, 400.0, 730.0), y: each(100.0, 250.0, 400.0) }
  var board = Board.new(plot), boxes = List<Area>()
  for _ in 0..4 {
    box = board.reserve(target, 200.0)
    expect box.left >= 100.0 and box.right <= 700.0 and box.top >= 100.0 and box.bottom <= 400.0
    expect not boxes.any(other => overlap(box, other))
    boxes.push(box)
  }
}

test "a label sits beside a line, and not on it" {
  var board = Board.new(plot)
  board.avoid([Spot { x: 100.0, y: 250.0 }, Spot { x: 700.0, y: 250.0 }])
  box = board.reserve(Spot { x: 400.0, y: 250.0 }, 200.0)
  expect 230.0 < box.bottom < 250.0 or 250.0 < box.top < 270.0
}
