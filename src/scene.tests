import ./samples { march }

fn chase() -> Scene {
  Scene {
    name: "7",
    pages: 24,
    budget: 100,
    schedule: [Slot { date: march(2), pages: 16 }, Slot { date: march(1), pages: 8 }],
  }
}

test "pages fall due on their scheduled days, in whatever order those are listed" {
  expect [0, 1, 2, 3].map(day => chase().pages_due(march(day))) == [0, 8, 24, 24]
}

test "a scene earns in proportion to its pages, up to its budget" {
  expect [0, 8, 16, 24, 99].map(done => chase().value_of(done, 100).text())
    == ["0.00", "33.33", "66.66", "100.00", "100.00"]
}

test "a reshoot doesn't finish an unfinished scene, and extra pages don't count" {
  var scene = chase()
  scene.filming = [
    Filming { date: march(1), pages: 8 },
    Filming { date: march(2), pages: 8, is_reshoot: true },
    Filming { date: march(3), pages: 40 },
  ]

  expect [0, 1, 2, 3].map(day => scene.pages_filmed(march(day))) == [0, 8, 8, 24]
}
