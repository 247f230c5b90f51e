// The harms to rule out for a rental with days. `Rental.shares` is proved to come to its
// `real_cost` and to what it has `overspent`.
part of rental

// While pages are left, the days that nobody has billed count at their full worth. So all that
// invoices with days charge above the worth of theirs shows, less any net credit that gives none.
pub proof fn unbilled_days_are_no_saving(rental: Rental, scenes: [Scene], day: Date) {
  require rental.days is not none
  require any at in rental.serves {
    at < scenes.size and scenes[at].done_by(day) < scenes[at].pages
  }

  spec charged = rental.costs.invoiced_with_days(day)
  spec credited = max(charged - rental.costs.real_cost(day), 0)
  claim rental.overspent(scenes, day) >= charged - rental.worth_billed(day) - credited
}

pub proof fn nothing_accrues_once_all_is_billed(rental: Rental, scenes: [Scene], day: Date) {
  require rental.is_finished(scenes, day)
  require rental.costs.net_days(day) >= rental.dates_used(scenes, day).size
  claim rental.real_cost(scenes, day) == rental.costs.real_cost(day)
}

// An invoice for days that were accrued, at what they're worth, moves no figure. So what's accrued
// falls by just its amount.
pub proof fn an_invoice_replaces_its_accrual(
  before: Rental,
  after: Rental,
  scenes: [Scene],
  invoice: Invoice,
  day: Date,
) {
  require after.budget == before.budget, after.serves == before.serves, after.days == before.days
  require after.costs.orders == before.costs.orders
  require after.costs.invoices == before.costs.invoices + [invoice]
  require before.days is not none, invoice.days is not none, invoice.date <= day

  spec (billed, used) = (before.costs.net_days(day), before.dates_used(scenes, day).size)

  require billed >= 0
  require invoice.amount == before.worth(billed + (invoice.days else 0)) - before.worth(billed)
  require invoice.amount <= before.cost_of(used, day) - before.costs.real_cost(day)

  claim after.costs.real_cost(day) == before.costs.real_cost(day) + invoice.amount
  claim after.real_cost(scenes, day) == before.real_cost(scenes, day)
  claim after.overspent(scenes, day) == before.overspent(scenes, day)
}
