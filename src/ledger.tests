import ./samples { march }

// An order for 1,000 that's raised on the 2nd, with invoices given as (day, amount).
fn crane(invoices: [(Int, Int)], closed: Date? = none) -> Ledger {
  billed = invoices.map(((day, amount)) => Invoice { date: march(day), amount: Money(amount) })
  Ledger { orders: [Order { date: march(2), amount: 1000, closed, invoices: billed }] }
}

// Returns what's booked on each day from the 1st to the 5th.
fn costs(ledger: Ledger) -> List<Int> {
  [1, 2, 3, 4, 5].map(day => ledger.booked_by(march(day)).to_int(:down))
}

test "invoices replace an order part by part" {
  ledger = crane([(3, 400), (4, 600)])
  expect costs(ledger) == [0, 1000, 1000, 1000, 1000]
  expect [1, 2, 3, 4].map(day => ledger.on_order(march(day)).to_int(:down)) == [0, 1000, 600, 0]
}

test "only what's billed beyond the order adds cost" {
  expect costs(crane([(3, 400), (4, 750)])) == [0, 1000, 1000, 1150, 1150]
}

test "closing an order releases the rest, and a late invoice still counts" {
  expect costs(crane([(3, 400), (5, 50)], march(4))) == [0, 1000, 1000, 400, 450]
}

test "an invoice that's older than its order counts once" {
  expect costs(crane([(1, 400)])) == [400, 1000, 1000, 1000, 1000]
}

test "an invoice that's credited and billed again counts once" {
  expect costs(crane([(3, 1000), (4, -1000), (5, 1000)])) == [0, 1000, 1000, 1000, 1000]
}

test "an invoice with no order settles nothing" {
  var ledger = crane([])
  ledger.invoices = [
    Invoice { date: march(3), amount: 70 },
    Invoice { date: march(5), amount: -20 },
  ]
  expect costs(ledger) == [0, 1000, 1070, 1070, 1050]
}
