// The harms to rule out for a rental with days. `Rental.shares` is proved to come to its
// `real_cost` and to what it has `overspent`.
part of rental

// While pages are left, the days that nobody has billed count at their full worth. So all that
// invoices with days charge above the worth of theirs shows, less any net credit that gives none.
pub proof fn unbilled_days_are_no_saving(
  rental: Rental,
  rate: DayRate,
  scenes: [Scene],
  day: Date,
) {
  require rental.day_rate() == rate
  require any at in rental.payers {
    at < scenes.size and scenes[at].done_by(day) < scenes[at].pages
  }

  spec charged = rental.costs.invoiced_with_days(day)
  spec credited = max(charged - rental.costs.booked(day), 0)
  claim rental.overspent(scenes, day) >= charged - rate.worth_billed(rental.costs, day) - credited
}

pub proof fn nothing_accrues_once_all_is_billed(rental: Rental, scenes: [Scene], day: Date) {
  require rental.is_finished(scenes, day)
  require rental.costs.net_days(day) >= rental.dates_used(scenes, day).size()
  claim rental.real_cost(scenes, day) == rental.costs.booked(day)

  rental.earns_within_its_budget(scenes, day)
  if rental.day_rate() is some(rate) {
    spec used = rental.dates_used(scenes, day).size()
    rate.more_days_cost_no_less(used, rental.costs.net_days(day), rental.costs, day)
  }
}

// An invoice for days that were accrued, at what they're worth, moves no figure. So what's accrued
// falls by just its amount.
pub proof fn an_invoice_replaces_its_accrual(
  before: Rental,
  after: Rental,
  rate: DayRate,
  scenes: [Scene],
  invoice: Invoice,
  day: Date,
) {
  require after.budget() == before.budget(),
    after.payers == before.payers,
    after.days == before.days
  require after.costs.orders == before.costs.orders
  require after.costs.invoices == before.costs.invoices + [invoice]
  require before.day_rate() == rate, invoice.days is not none, invoice.date <= day

  spec (billed, used) = (before.costs.net_days(day), before.dates_used(scenes, day).size())

  require billed >= 0
  require invoice.amount == rate.worth(billed + (invoice.days else 0)) - rate.worth(billed)
  require invoice.amount <= rate.cost_of(used, before.costs, day) - before.costs.booked(day)

  claim after.costs.booked(day) == before.costs.booked(day) + invoice.amount
  claim after.real_cost(scenes, day) == before.real_cost(scenes, day)
  claim after.overspent(scenes, day) == before.overspent(scenes, day)

  // It adds as much to the worth billed as to what's booked, and leaves the cover as it was.
  rate.more_days_cost_no_less(billed, billed + (invoice.days else 0), before.costs, day)
  prove after.costs.net_days(day) == billed + (invoice.days else 0)
  prove after.costs.invoiced_with_days(day) == before.costs.invoiced_with_days(day) + invoice.amount
  prove rate.worth_billed(after.costs, day) == rate.worth_billed(before.costs, day) + invoice.amount

  spec needed = before.days_needed(rate, scenes, day)
  rate.more_days_cost_no_less(used, needed, before.costs, day)
}
