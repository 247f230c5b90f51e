// Purchase orders and invoices, and what they come to by a given day.
import time { Date }
import ./money { Allowance, Money }

// All that's booked to one scene or one rental, which means invoiced or on order. A rental's real
// cost adds what it has accrued, which no ledger holds.
pub data Ledger {
  orders: List<Order> = [],
  invoices: List<Invoice> = [],  // Only those that have no order.
}

pub data Order {
  date: Date,
  amount: Allowance,
  closed: Date? = none,  // From this day, whatever hasn't been invoiced is released.
  invoices: List<Invoice> = [],
}

pub data Invoice {
  date: Date,
  amount: Money,
  days: BilledDays? = none,  // Those that it bills, or that a credit note takes back.
}

// An extra, such as overtime, bills 0 days. An advance doesn't give any.
pub type BilledDays = Int where it >= 0

// The rules, as the claims state them. They call none of the code below.
spec fn billed(invoices: [Invoice], day: Date) -> Money {
  invoices.filter(invoice => invoice.date <= day).sum(invoice => invoice.amount)
}

spec fn Order.stands(self, day: Date) -> Bool {
  match @closed {
    some(closed) => @date <= day < closed
    none => @date <= day
  }
}

// An open order costs its amount or its invoices, whichever is more, and never both.
spec fn Order.counted_once(self, day: Date) -> Money {
  if @stands(day) { max(@amount, billed(@invoices, day)) } else { billed(@invoices, day) }
}

// The part of an order's cost that's within its amount, whether or not it has been invoiced.
spec fn Order.agreed(self, day: Date) -> Money {
  if @date <= day { max(min(@counted_once(day), @amount), 0) } else { 0 }
}

pub spec fn Ledger.booked(self, day: Date) -> Money {
  billed(@invoices, day) + @orders.sum(order => order.counted_once(day))
}

pub spec fn Ledger.invoiced(self, day: Date) -> Money {
  billed(@invoices, day) + @orders.sum(order => billed(order.invoices, day))
}

// Returns what's been invoiced without an order, or beyond one.
pub spec fn Ledger.unordered(self, day: Date) -> Money {
  @booked(day) - @orders.sum(order => order.agreed(day))
}

spec fn days_in(invoices: [Invoice], day: Date) -> Int {
  invoices.sum(invoice => match invoice.days {
    some(days) if invoice.date <= day => if invoice.amount >= 0 { Int(days) } else { -days }
    else => 0
  })
}

// Returns the days that invoices have billed, less those that credit notes have taken back.
pub spec fn Ledger.net_days(self, day: Date) -> Int {
  days_in(@invoices, day) + @orders.sum(order => days_in(order.invoices, day))
}

spec fn billed_with_days(invoices: [Invoice], day: Date) -> Money {
  billed(invoices.filter(invoice => invoice.days is not none), day)
}

pub spec fn Ledger.invoiced_with_days(self, day: Date) -> Money {
  billed_with_days(@invoices, day) + @orders.sum(order => billed_with_days(order.invoices, day))
}

// Returns whether anything was ordered or invoiced on `day`.
pub spec fn Ledger.has_entry_on(self, day: Date) -> Bool {
  @invoices.any(invoice => invoice.date == day)
    or @orders.any(order => order.date == day or order.invoices.any(invoice => invoice.date == day))
}

// Returns whether the two differ only in how much of their open orders has been invoiced.
pub spec fn Ledger.differs_only_in_settling(self, other: Ledger, day: Date) -> Bool {
  @invoices == other.invoices and @orders.size == other.orders.size and every at, order in @orders {
    twin = other.orders[at]
    is_within = max(billed(order.invoices, day), billed(twin.invoices, day)) <= order.amount
    order.date == twin.date
      and order.amount == twin.amount
      and order.closed == twin.closed
      and (order.invoices == twin.invoices or (order.stands(day) and is_within))
  }
}

fn total_by(invoices: [Invoice], day: Date) -> Money {
  invoices.sum(invoice => if invoice.date <= day { invoice.amount } else { 0 })
}

fn total_with_days(invoices: [Invoice], day: Date) -> Money {
  claim result == billed_with_days(invoices, day)

  invoices.sum(each => if each.date <= day and each.days is not none { each.amount } else { 0 })
}

fn days_by(invoices: [Invoice], day: Date) -> Int {
  claim result == days_in(invoices, day)

  invoices.sum(invoice => {
    days = if invoice.date <= day { invoice.days else 0 } else { 0 }
    if invoice.amount < 0 { -days } else { days }
  })
}

fn Order.is_open(self, day: Date) -> Bool {
  claim result == @stands(day)

  @date <= day and not (@closed is some(closed) and closed <= day)
}

// Returns the part of the order that no invoice has replaced yet.
fn Order.unsettled(self, day: Date) -> Allowance {
  claim result == @counted_once(day) - billed(@invoices, day)

  if @is_open(day) { max(@amount - total_by(@invoices, day), 0) } else { 0 }
}

fn Order.booked_by(self, day: Date) -> Money {
  claim result == @counted_once(day)

  total_by(@invoices, day) + @unsettled(day)
}

// Returns what's booked: every invoice, and what's still unsettled of the open orders.
pub fn Ledger.booked_by(self, day: Date) -> Money {
  claim result == @booked(day)

  total_by(@invoices, day) + @orders.sum(order => order.booked_by(day))
}

pub fn Ledger.invoiced_by(self, day: Date) -> Money {
  claim result == @invoiced(day)

  total_by(@invoices, day) + @orders.sum(order => total_by(order.invoices, day))
}

// Returns the part of what's booked that hasn't been invoiced yet.
pub fn Ledger.on_order(self, day: Date) -> Money {
  claim result == @booked(day) - @invoiced(day)
  claim result >= 0

  @orders.sum(order => order.unsettled(day))
}

// Returns the part of what's booked that orders cover, invoiced or not.
pub fn Ledger.ordered(self, day: Date) -> Money {
  claim result == @booked(day) - @unordered(day)
  claim result >= 0

  @orders.sum(order => if order.date <= day {
    order.booked_by(day).clamp(0, order.amount)
  } else {
    0
  })
}

pub fn Ledger.days_billed(self, day: Date) -> BilledDays {
  claim result == max(@net_days(day), 0)

  max(days_by(@invoices, day) + @orders.sum(order => days_by(order.invoices, day)), 0)
}

// Returns the sum of the invoices that give days, even 0.
pub fn Ledger.charged_for_days(self, day: Date) -> Money {
  claim result == @invoiced_with_days(day)

  total_with_days(@invoices, day) + @orders.sum(order => total_with_days(order.invoices, day))
}

// Returns the date of each order and each invoice.
pub fn Ledger.entry_dates(self) -> List<Date> {
  claim every day: Date { result.has(day) == @has_entry_on(day) }

  @invoices.map(invoice => invoice.date)
    + @orders.map(order => order.date)
    + @orders.flat_map(order => order.invoices.map(invoice => invoice.date))
}

pub fn Ledger.closing_dates(self) -> List<Date> { @orders.filter_map(order => order.closed) }

// The harm to rule out is that the cost rises just because the paperwork arrived. Only what's
// billed beyond the order is new cost, wherever the order and the invoice are listed.
pub proof fn an_invoice_replaces_what_it_settles(
  before: Ledger,
  after: Ledger,
  at: Size,
  row: Size,
  day: Date,
) {
  require at < before.orders.size, after.orders.size == before.orders.size
  require after.invoices == before.invoices
  require after.orders == before.orders.with_item_at(at, after.orders[at])

  spec (order, settled) = (before.orders[at], after.orders[at])

  require settled.date == order.date, settled.amount == order.amount, settled.closed == order.closed
  require row < settled.invoices.size, settled.invoices.without(row) == order.invoices

  spec invoice = settled.invoices[row]

  require order.stands(day), invoice.amount >= 0

  spec amount = if invoice.date <= day { invoice.amount } else { 0 }
  spec left = max(order.amount - billed(order.invoices, day), 0)
  claim after.booked_by(day) == before.booked_by(day) + max(amount - left, 0)
  claim after.on_order(day) == before.on_order(day) - min(amount, left)
}
