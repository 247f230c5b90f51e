// The harms to rule out for a rental with days. `Rental.shares` is proved to come to its
// `real_cost` and to what it has `overspent`.
part of rental

// While pages are left, the days that nobody has billed count at their full worth. So all that
// invoices with days charge above the worth of theirs shows, less any net credit that gives none.
pub proof fn unbilled_days_are_no_saving(rental: Rental, scenes: [Scene], day: Date) {
  require rental.days is not none
  require any at in rental.payers {
    at < scenes.size and scenes[at].done_by(day) < scenes[at].pages
  }

  spec charged = rental.costs.invoiced_with_days(day)
  spec credited = max(charged - rental.costs.booked(day), 0)
  claim rental.overspent(scenes, day) >= charged - rental.worth_billed(day) - credited
}

pub proof fn nothing_accrues_once_all_is_billed(rental: Rental, scenes: [Scene], day: Date) {
  require rental.is_finished(scenes, day)
  require rental.costs.net_days(day) >= rental.dates_used(scenes, day).size()
  claim rental.real_cost(scenes, day) == rental.costs.booked(day)

  rental.earns_within_its_budget(scenes, day)
  spec used = rental.dates_used(scenes, day).size()
  rental.more_days_cost_no_less(used, rental.costs.net_days(day), day)
}

// An invoice for days that were accrued, at what they're worth, moves no figure. So what's accrued
// falls by just its amount.
pub proof fn an_invoice_replaces_its_accrual(
  before: Rental,
  after: Rental,
  scenes: [Scene],
  invoice: Invoice,
  day: Date,
) {
  require after.budget() == before.budget(),
    after.payers == before.payers,
    after.days == before.days
  require after.costs.orders == before.costs.orders
  require after.costs.invoices == before.costs.invoices + [invoice]
  require before.days is not none, invoice.days is not none, invoice.date <= day

  spec (billed, used) = (before.costs.net_days(day), before.dates_used(scenes, day).size())

  require billed >= 0
  require invoice.amount == before.worth(billed + (invoice.days else 0)) - before.worth(billed)
  require invoice.amount <= before.cost_of(used, day) - before.costs.booked(day)

  claim after.costs.booked(day) == before.costs.booked(day) + invoice.amount
  claim after.real_cost(scenes, day) == before.real_cost(scenes, day)
  claim after.overspent(scenes, day) == before.overspent(scenes, day)

  // It adds as much to the worth billed as to what's booked, and leaves the cover as it was.
  before.more_days_cost_no_less(billed, billed + (invoice.days else 0), day)
  prove after.costs.net_days(day) == billed + (invoice.days else 0)
  prove after.costs.invoiced_with_days(day) == before.costs.invoiced_with_days(day) + invoice.amount
  prove after.worth_billed(day) == before.worth_billed(day) + invoice.amount

  spec needed = before.days_needed(scenes, day)
  before.more_days_cost_no_less(used, needed, day)
}

proof fn Rental.more_days_cost_no_less(self, fewer: Int, more: Int, day: Date) {
  require @days is none or 0 <= fewer <= more
  claim @worth(fewer) <= @worth(more)
  claim @cost_of(fewer, day) <= @cost_of(more, day)
}
