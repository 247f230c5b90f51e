// What the chart says of the wrap, and its warnings.
import server/scenarios
import /src/books
import /src/main { chart_of }
import /src/samples { books_of }

// Ten scenes have a weekday each, from 5 October. Those `filmed` take the first of those days, and
// are invoiced at their budgets.
fn ten_days(costly: Int, filmed: [Int]) -> books.Files {
  dates = [5, 6, 7, 8, 9, 12, 13, 14, 15, 16].map(day => "2026-10-{day.zero_pad(2)}")
  budgets = List.filled_by(10, at => if at + 1 == costly { "90000.00" } else { "10000.00" })
  var film = books_of(columns: [:slot_pages])
  for at, date in dates {
    film.scenes += "{at + 1},32/8,{budgets[at]}\n"
    film.schedule += "{date},{at + 1},32/8\n"
  }

  for at, scene in filmed {
    film.filmed += "{dates[at]},{scene},32/8,\n"
    film.invoices += "I{scene},{dates[at]},,{scene},{budgets[scene - 1]}\n"
  }

  film
}

test "filming the costly scene first doesn't bring the wrap forward" with scenarios {
  drawn = chart_of(ten_days(costly: 10, filmed: [10]))
  expect drawn.contains(">Likely wrap 16 Oct<")
  expect drawn.contains("Schedule: 8 shooting days ahead.")
  expect drawn.contains("Final cost: $180,000.") and not drawn.contains("to make up")
}

test "leaving the costly scene for last doesn't put the wrap back" with scenarios {
  drawn = chart_of(ten_days(costly: 1, filmed: [2, 3, 4, 5, 6, 7, 8, 9, 10]))
  expect drawn.contains(">Likely wrap 16 Oct<")
  expect drawn.contains("Schedule: 8 shooting days behind.")
  expect drawn.contains("Final cost: $180,000.") and not drawn.contains("to make up")
  expect drawn.contains(
    ">Real cost is $80,000 below the plan only because filming is behind. It isn&#39;t a saving.<"
  )
}

test "a film that reads as ahead may still have days to make up" with scenarios {
  drawn = chart_of(
    books_of(
      scenes: "1,8/8,1000.00\n2,24/8,3000.00\n3,16/8,50000.00\n4,32/8,1000.00",
      schedule: """
        2026-10-05,1,8/8
        2026-10-05,2,16/8
        2026-10-06,2,8/8
        2026-10-06,4,32/8
        2026-10-07,3,16/8
        """,
      filmed: "2026-10-05,2,8/8,\n2026-10-06,3,16/8,",
      invoices: "I1,2026-10-05,,2,1000.00\nI2,2026-10-06,,3,50000.00",
      columns: [:slot_pages],
    )
  )

  expect drawn.contains(">Likely wrap 8 Oct<") and drawn.contains(">with 0.7 days to make up<")
  expect drawn.contains("Schedule: 1 shooting day ahead.")
  expect drawn.contains("Final cost: $55,000 to $67,834.")
}

test "a small receipt doesn't hide that a scene or a rental is underbilled" with scenarios {
  film = books_of(
    scenes: "1,8/8,10000.00\n2,8/8,1000.00\n3,16/8,1000.00",
    schedule: "2026-10-05,1,8/8\n2026-10-05,2,8/8\n2026-10-06,3,16/8",
    filmed: "2026-10-05,1,8/8,\n2026-10-05,2,8/8,",
    rentals: "Crane,20000.00,1; 2; 3",
    invoices: "I1,2026-10-05,,1,50.00\nI2,2026-10-05,,2,500.00\nI3,2026-10-05,,Crane,50.00",
    columns: [:slot_pages],
  )

  drawn = chart_of(film)
  expect drawn.contains("Schedule: On schedule. Spending: $20,400 under budget.")
  expect drawn.contains("Final cost: $915 to $11,600.") and drawn.contains(">Likely wrap 6 Oct<")

  // Scene 2 has billed exactly half.
  expect drawn.contains(">1 filmed scene and 1 rental ")
  expect drawn.contains("so costs may be understated.<")
}

test "saving a dollar doesn't remove the warning about postponed work" with scenarios {
  drawn = chart_of(
    books_of(
      scenes: "1,8/8,1000.00\n2,8/8,90000.00",
      schedule: "2026-10-05,1,8/8\n2026-10-05,2,8/8",
      filmed: "2026-10-05,1,8/8,",
      invoices: "I1,2026-10-05,,1,999.00",
      columns: [:slot_pages],
    )
  )

  expect drawn.contains("Schedule: 1 shooting day behind.")
  expect drawn.contains("Final cost: $90,909 to $136,409.")
  expect drawn.contains(">Likely wrap 6 Oct<") and drawn.contains(">with 0.5 days to make up<")
  expect drawn.contains(
    ">Real cost is $90,001 below the plan, but $90,000 of that is only because filming is behind. "
      + "That part isn&#39;t a saving.<"
  )
}
