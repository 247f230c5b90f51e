import ./samples { march, postponed_storm, short_film }

const area = Area { left: 100.0, top: 0.0, right: 600.0, bottom: 300.0 }

test "a curve rises during its days and is level between them" {
  frame = Frame { area, first: march(1), last: march(5), low: 0.0, high: 300.0 }
  spots = frame.curve([(march(2), Money(100)), (march(5), Money(250))])
  expect spots.map(spot => "{spot.x},{spot.y}").join(" ")
    == "100,300 200,300 300,200 500,200 600,50"
}

test "the frame reaches the likely wrap and the highest final cost" {
  made = report.of(postponed_storm(), march(3))
  frame = around(made, area)
  expect (frame.first, frame.last) == (march(1), march(5))
  expect frame.y(0) == 300.0 and 0.0 < frame.y(made.forecast.high()) < 20.0
}

test "the frame reaches back to an early refund, and down to it" {
  frame = around(report.of(short_film("", "A,2027-02-20,,1,-400"), march(1)), area)
  expect frame.first == march(-8) and frame.y(-400) == 300.0
}

test "the money axis starts at its lowest round amount, and zero has no sign" {
  (low, first) = each((0.0, "$0"), (-30.0, "$0"), (-50.0, "−$50"), (-70.0, "−$50"))
  frame = Frame { area, first: march(1), last: march(5), low, high: 300.0 }
  expect frame.money_axis("$")[1].text().contains(">{first}<")
}

expect [0.01, 1.5, 4.0, 5.5, 130000.0].map(least => round_step(least)) == [1.0, 2.0, 5.0, 10.0, 2e5]

expect [0.0, 500.0, -2500.0, 1.2e6].map(value => short_amount(value, "$"))
  == ["$0", "$500", "−$2.5k", "$1.2M"]
