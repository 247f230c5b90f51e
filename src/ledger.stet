// Purchase orders and invoices, and what they come to by a given day.
import time { Date }
import ./money { Allowance, Money }

// All that's charged to one scene or one rental.
pub data Ledger {
  orders: List<Order> = [],
  invoices: List<Invoice> = [],  // Only those that have no order.
}

pub data Order {
  date: Date,
  amount: Allowance,
  closed: Date? = none,  // From this day, whatever hasn't been invoiced is released.
  invoices: List<Invoice> = [],
}

pub data Invoice { date: Date, amount: Money }

fn total_by(invoices: [Invoice], day: Date) -> Money {
  invoices.sum(invoice => if invoice.date <= day { invoice.amount } else { 0 })
}

fn Order.is_open(self, day: Date) -> Bool {
  @date <= day and not (@closed is some(closed) and closed <= day)
}

// Returns the part of the order that no invoice has replaced yet.
fn Order.unsettled(self, day: Date) -> Allowance {
  if @is_open(day) { max(@amount - total_by(@invoices, day), 0) } else { 0 }
}

fn Order.cost(self, day: Date) -> Money {
  spec billed = @invoices.filter(invoice => invoice.date <= day).sum(invoice => invoice.amount)

  // An open order costs its amount or its invoices, whichever is more, and never both.
  claim result == if @is_open(day) { max(@amount, billed) } else { billed }

  total_by(@invoices, day) + @unsettled(day)
}

// Returns the real cost: every invoice, and what's still unsettled of the open orders.
pub fn Ledger.cost(self, day: Date) -> Money {
  total_by(@invoices, day) + @orders.sum(order => order.cost(day))
}

// Returns the part of the real cost that hasn't been invoiced yet.
pub fn Ledger.on_order(self, day: Date) -> Money { @orders.sum(order => order.unsettled(day)) }

// Adds each day on which the ledger has an entry.
pub fn Ledger.add_dates(self, edit dates: Set<Date>) {
  for invoice in @invoices { dates.add(invoice.date) }
  for order in @orders {
    dates.add(order.date)
    if order.closed is some(closed) { dates.add(closed) }
    for invoice in order.invoices { dates.add(invoice.date) }
  }
}

// The harm to rule out is that the cost rises just because the paperwork arrived.
pub proof fn an_invoice_within_its_order_costs_nothing_more(
  before: Order,
  after: Order,
  invoice: Invoice,
  day: Date,
) {
  require after.date == before.date, after.amount == before.amount, after.closed == before.closed
  require after.invoices == before.invoices + [invoice]
  require before.is_open(day), 0 <= invoice.amount <= before.unsettled(day)
  claim after.cost(day) == before.cost(day)
}
