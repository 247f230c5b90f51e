import ./money { Allowance }
import ./pace { Days }
import ./samples { march }

fn scene(budget: Allowance, earned: Allowance, cost: Money, ahead: Money = 0) -> Figures {
  require earned <= budget and 0 <= ahead <= budget - earned

  Figures.of_work(budget, budget, earned).with_cost(cost, ahead)
}

// Returns the three cases for a ten-day shoot that's five days in.
fn cases(scenes: [Figures], days_done: Days) -> Text {
  pace = Pace {
    scheduled: 10,
    elapsed: 5,
    done: days_done,
    work_left: 10 - days_done,
    wrap: march(12),
    is_wrapped: false,
  }

  forecast = of(figures.total(scenes), rate_of(scenes), pace)
  "{forecast.on_budget} {forecast.at_rate} {forecast.with_delay}"
}

test "a production that's on plan ends on budget" {
  expect cases([scene(500, 500, 500), scene(500, 0, 0)], 5) == "1000.00 1000.00 1000.00"
}

test "overspending carries on at its rate, but not on what's already committed" {
  expect cases([scene(500, 500, 600), scene(500, 0, 0)], 5) == "1100.00 1200.00 1200.00"
  expect cases([scene(500, 500, 600), scene(500, 0, 400, 400)], 5) == "1100.00 1120.00 1120.00"
}

test "days to make up raise the top of the range, and days to spare change nothing" {
  expect cases([scene(300, 300, 300), scene(700, 0, 0)], 3) == "1000.00 1000.00 1200.00"
  expect cases([scene(700, 700, 700), scene(300, 0, 0)], 7) == "1000.00 1000.00 1000.00"
}

test "a saving lowers the bottom of the range" {
  expect cases([scene(500, 500, 400), scene(500, 0, 0)], 5) == "900.00 800.00 800.00"
}

test "filming with no invoices yet doesn't forecast that the rest is free" {
  expect cases([scene(500, 500, 0), scene(500, 0, 0)], 5) == "500.00 500.00 500.00"
}

test "an overrun on a scene that hasn't begun counts once, and sets no rate" {
  scenes = [scene(10, 10, 10), scene(490, 0, 590, 490), scene(500, 0, 0)]
  expect cases(scenes, 5) == "1100.00 1100.00 1100.00"
}

test "a final cost that can't be counted is refused" {
  scenes = [scene(0.01, 0.01, 1_000_000_000), scene(1_000_000_000, 0, 0)]
  expect cases(scenes, 5) fails TooLarge {}
}
