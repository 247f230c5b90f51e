import ./ledger { Invoice, Order }
import ./money { Money }
import ./samples { march }

fn chase() -> Scene {
  Scene {
    name: "7",
    pages: 24,
    listed_budget: 100,
    listed_schedule: [Slot { date: march(2), pages: 16 }, Slot { date: march(1), pages: 8 }],
  }
}

test "pages fall due on their scheduled days, in whatever order those are listed" {
  expect [0, 1, 2, 3].map(day => chase().pages_due(march(day))) == [0, 8, 24, 24]
}

test "a scene earns in proportion to its pages, up to its budget" {
  expect [0, 8, 16, 24, 99].map(done => chase().value_of(done, 100).text())
    == ["0.00", "33.33", "66.66", "100.00", "100.00"]
}

test "a reshoot doesn't finish an unfinished scene, and extra pages don't count" {
  var scene = chase()
  scene.filming = [
    Filming { date: march(1), pages: 8 },
    Filming { date: march(2), pages: 8, is_reshoot: true },
    Filming { date: march(3), pages: 40 },
  ]

  expect [0, 1, 2, 3].map(day => scene.pages_filmed(march(day))) == [0, 8, 8, 24]
}

// Returns what's committed ahead and what's overspent, when the chase has these pages and costs.
fn gaps(filmed: Int, invoiced: Int, on_order: Size) -> (Int, Int) {
  var scene = chase()
  scene.listed_budget = 900
  if Eighths.of(filmed) is some(pages) { scene.filming.push(Filming { date: march(1), pages }) }
  scene.costs.invoices.push(Invoice { date: march(1), amount: Money(invoiced) })
  scene.costs.orders.push(Order { date: march(1), amount: Allowance(on_order) })
  figures = scene.own_figures(march(5))
  (figures.ahead.to_int(:down), figures.overspend().to_int(:down))
}

test "cost on a postponed scene is committed ahead, as far as its budget goes" {
  expect gaps(filmed: 0, invoiced: 0, on_order: 0) == (0, 0)
  expect gaps(filmed: 0, invoiced: 200, on_order: 500) == (700, 0)
  expect gaps(filmed: 0, invoiced: 200, on_order: 800) == (900, 100)
}

test "from the first page's day, invoices with no order are set against what's earned" {
  expect gaps(filmed: 8, invoiced: 500, on_order: 0) == (0, 200)
  expect gaps(filmed: 8, invoiced: 500, on_order: 400) == (400, 200)
  expect gaps(filmed: 8, invoiced: 0, on_order: 900) == (600, 0)
  expect gaps(filmed: 8, invoiced: 100, on_order: 0) == (0, -200)
}

test "what's invoiced beyond an order is set against what's earned, and the rest isn't" {
  var scene = chase()
  scene.listed_budget = 900
  scene.filming = [Filming { date: march(1), pages: 8 }]
  invoices: List<Invoice> = [Invoice { date: march(1), amount: 750 }]
  scene.costs.orders = [Order { date: march(1), amount: 400, invoices }]
  figures = scene.own_figures(march(5))
  expect figures.ahead == 400 and figures.overspend() == 50
}

test "the first page is the earliest, in whatever order the pages are listed" {
  var scene = chase()
  scene.filming = [Filming { date: march(4), pages: 8 }, Filming { date: march(2), pages: 8 }]
  scene.costs.invoices = [3, 1, 2].map(day => Invoice { date: march(day), amount: Money(day) })
  expect scene.deposit() == 1
}

test "a finished scene has nothing committed ahead" {
  expect gaps(filmed: 24, invoiced: 800, on_order: 250) == (0, 150)
}
