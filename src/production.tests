import ./ledger { Invoice, Ledger, Order }
import ./money { Allowance }
import ./pages { Eighths }
import ./samples { march }
import ./scene { Filming }

// Four scenes with no budgets of their own, filmed on the 1st to the 4th. The third is twice as
// long as the others.
fn sharing(take rentals: List<Rental>) -> Production {
  scenes = [(1, 8), (2, 8), (3, 16), (4, 8)].map(((day, length)) => {
    pages = Eighths(length)
    Scene { name: "{day}", pages, listed_budget: 0, filming: [Filming { date: march(day), pages }] }
  })

  Production { scenes, rentals }
}

fn rental(budget: Allowance, take payers: List<Size>, invoices: [Money]) -> Rental {
  costs = Ledger { invoices: invoices.map(amount => Invoice { date: march(0), amount }) }
  Rental { name: "crane", listed_budget: budget, payers, costs }
}

fn column(production: Production, day: Int, figure: fn(Figures) -> Money) -> Text {
  production.by_scene(march(day)).map(each => figure(each).text()).join(" ")
}

test "a rental's budget is divided by pages, among the scenes that it serves" {
  production = sharing([rental(100, [0, 2], [])])
  expect column(production, 1, each => each.budget) == "33.33 0.00 66.67 0.00"
  expect column(production, 1, each => each.earned) == "33.33 0.00 0.00 0.00"
}

test "the odd cent goes to the earlier scene, and doesn't pile up over many invoices" {
  production = sharing([rental(1, [0, 1, 3], []), rental(0, [0, 1, 3], [1, 1, 1])])
  expect column(production, 4, each => each.budget) == "0.34 0.33 0.00 0.33"
  expect column(production, 4, each => each.cost) == "1.00 1.00 0.00 1.00"
}

test "a rental that's paid in advance isn't overspent on its first scene" {
  production = sharing([rental(500, [0, 1, 2, 3], [500])])
  expect column(production, 1, each => each.cost) == "100.00 100.00 200.00 100.00"
  expect column(production, 1, each => each.ahead) == "0.00 100.00 200.00 100.00"
  expect column(production, 1, each => each.overspend()) == "0.00 0.00 0.00 0.00"
}

test "a rental that's billed as it's used shows no saving" {
  production = sharing([rental(500, [0, 1, 2, 3], [100, 100])])
  expect column(production, 2, each => each.cost) == "100.00 100.00 0.00 0.00"
  expect column(production, 4, each => each.overspend()) == "-60.00 -60.00 -120.00 -60.00"
}

test "an overrun is shared at once by every scene served, and so is a net refund" {
  overrun = sharing([rental(500, [0, 1, 2, 3], [550])])
  expect column(overrun, 1, each => each.overspend()) == "10.00 10.00 20.00 10.00"
  refund = sharing([rental(0, [0, 1, 3], [-1])])
  expect column(refund, 0, each => each.cost) == "-0.34 -0.33 0.00 -0.33"
}

test "only what no invoice has replaced is on order, for a rental as for a scene" {
  var production = sharing([rental(500, [0, 1], [70])])
  deposit = Invoice { date: march(2), amount: 100 }
  production.rentals[0].costs.orders.push(Order {
    date: march(1),
    amount: 400,
    invoices: [deposit],
  })

  production.scenes[3].costs.orders.push(Order { date: march(1), amount: 150, invoices: [deposit] })
  expect [0, 1, 2].map(day => production.on_order(march(day)).text())
    == ["0.00", "550.00", "350.00"]
}
