// Rentals that are paid by the day.
import server/scenarios { CommandResult, run_command }
import /src/books
import /src/main { days_table, expect_refusal, rentals_table, scenes_table, with_books }
import /src/samples { Column, books_of }

// Scenes A to D have no budgets of their own, and are due on the 1st to the 4th. The texts have
// rows of the files of those names.
fn renting(
  filmed: Str,
  rentals: Str,
  invoices: Str,
  orders: Str = "",
  eighths: [Int; 4] = [8, 8, 8, 8],
) -> books.Files {
  var scenes = "", schedule = ""
  for at, name in ["A", "B", "C", "D"] {
    scenes += "{name},{eighths[at]}/8,0.00\n"
    schedule += "2027-03-0{at + 1},{name},{eighths[at]}/8\n"
  }

  columns = [Column.slot_pages, :rental_days, :closed, :invoice_days]
  books_of(scenes, schedule, filmed, rentals, orders, invoices, columns)
}

const a_and_b = "2027-03-01,A,8/8,\n2027-03-02,B,8/8,"

test "a high rate shows at once, and a low one saves only on the work that's filmed"
    with scenarios {
  film = renting(
    filmed: a_and_b,
    rentals: """
      Crane,4000.00,A; B; C; D,4
      Van,4000.00,A; B; C; D,
      Lights,4000.00,A; B; C; D,4
      Boat,2000.00,C; D,2
      """,
    invoices: """
      1,2027-03-01,,Crane,1500.00,1
      2,2027-03-02,,Crane,1500.00,1
      3,2027-03-02,,Van,3000.00,
      4,2027-03-02,,Lights,1600.00,2
      5,2027-03-02,,Boat,1500.00,2
      """,
  )

  stdout = rentals_table([
    "Crane,4000.00,4,2,2,2000.00,3000.00,0.00,0.00,0.00,1000.00",
    "Van,4000.00,,,,2000.00,3000.00,0.00,0.00,1000.00,0.00",
    "Lights,4000.00,4,2,2,2000.00,1600.00,0.00,0.00,0.00,-400.00",
    "Boat,2000.00,2,0,2,0.00,1500.00,0.00,0.00,1500.00,0.00",
  ])

  with_books(film, () => {
    expect run_command("film --format rentals") == CommandResult { stdout }
  })
}

test "a high rate shows within its order, on the scenes that are filmed" with scenarios {
  film = renting(
    filmed: a_and_b,
    rentals: "Crane,4000.00,A; B; C; D,4",
    invoices: "1,2027-03-01,P1,,1500.00,1\n2,2027-03-02,P1,,1500.00,1",
    orders: "P1,2027-03-01,Crane,4000.00,",
  )

  stdout = scenes_table([
    "A,,1000.00,1000.00,1000.00,1500.00,0.00,500.00",
    "B,,1000.00,1000.00,1000.00,1500.00,0.00,500.00",
    "C,,1000.00,0.00,0.00,500.00,500.00,0.00",
    "D,,1000.00,0.00,0.00,500.00,500.00,0.00",
  ])

  with_books(film, () => {
    expect run_command("film --format scenes") == CommandResult { stdout }
  })
}

test "days accrue until they're billed, and an extra is overspending" with scenarios {
  film = renting(
    filmed: """
      2027-03-01,A,4/8,
      2027-03-02,B,16/8,
      2027-03-03,C,4/8,
      2027-03-04,D,8/8,
      """,
    rentals: "Crew,4000.00,A; B; C; D,4",
    invoices: """
      1,2027-03-03,,Crew,2000.00,2
      2,2027-03-08,,Crew,2000.00,2
      3,2027-03-09,,Crew,300.00,0
      """,
    eighths: [4, 16, 4, 8],
  )

  stdout = days_table([
    "2027-03-01,500.00,500.00,1000.00,500.00,0.00",
    "2027-03-02,2500.00,2500.00,2500.00,0.00,0.00",
    "2027-03-03,3000.00,3000.00,3000.00,0.00,0.00",
    "2027-03-04,4000.00,4000.00,4000.00,0.00,0.00",
    "2027-03-08,4000.00,4000.00,4000.00,0.00,0.00",
    "2027-03-09,4000.00,4000.00,4300.00,0.00,300.00",
  ])

  with_books(film, () => {
    expect run_command("film --format days") == CommandResult { stdout }
  })
}

test "extra days are a cost, unless they're written off" with scenarios {
  film = renting(
    filmed: """
      2027-03-01,A,4/8,
      2027-03-02,A,4/8,
      2027-03-03,B,4/8,
      2027-03-04,B,4/8,
      2027-03-05,A,2/8,yes
      2027-03-08,C,4/8,
      2027-03-08,D,4/8,
      """,
    rentals: "Camera,4000.00,A; B; C; D,4\nCrane,2000.00,A,2",
    invoices: """
      1,2027-03-04,,Camera,4000.00,4
      2,2027-03-05,,Camera,500.00,
      3,2027-03-02,,Crane,2000.00,2
      4,2027-03-05,,Crane,0.00,1
      """,
  )

  stdout = rentals_table([
    "Camera,4000.00,4,6,4,3000.00,4500.00,0.00,1500.00,1000.00,2000.00",
    "Crane,2000.00,2,3,3,2000.00,2000.00,0.00,0.00,0.00,0.00",
  ])

  with_books(film, () => {
    expect run_command("film --format rentals") == CommandResult { stdout }
  })
}

test "a finished rental needs only the days that it used" with scenarios {
  film = renting(
    filmed: """
      2027-03-01,A,8/8,
      2027-03-02,B,8/8,
      2027-03-03,C,8/8,
      2027-03-03,D,8/8,
      """,
    rentals: "Camera,4000.00,A; B; C; D,4\nCrew,1000.00,A; B; C; D,3\nVan,3000.00,A; B; C; D,4",
    invoices: """
      1,2027-03-01,,Camera,4000.00,4
      2,2027-03-04,,Camera,-1000.00,1
      3,2027-03-04,,Camera,-200.00,
      4,2027-03-02,,Crew,333.33,1
      5,2027-03-02,P1,,1000.00,1
      """,
    orders: "P1,2027-03-01,Van,3000.00,2027-03-04",
  )

  stdout = rentals_table([
    "Camera,4000.00,4,3,3,4000.00,2800.00,0.00,0.00,0.00,-1200.00",
    "Crew,1000.00,3,3,1,1000.00,333.33,0.00,666.67,0.00,0.00",
    "Van,3000.00,4,3,1,3000.00,1000.00,0.00,1500.00,0.00,-500.00",
  ])

  with_books(film, () => {
    expect run_command("film --format rentals") == CommandResult { stdout }
  })
}

test "an overrun goes by pages, and so does a high rate before anything is earned" with scenarios {
  film = renting(
    filmed: "2027-03-01,A,8/8,\n2027-03-02,B,4/8,",
    rentals: "Crane,1000.00,A; B; C,3\nBoat,2000.00,D,2",
    invoices: "1,2027-03-02,,Crane,1100.00,2\n2,2027-03-02,,Boat,1200.00,1",
  )

  stdout = scenes_table([
    "A,,333.34,333.34,333.34,588.91,0.00,255.57",
    "B,,333.33,333.33,166.66,366.65,55.55,144.44",
    "C,,333.33,0.00,0.00,144.44,111.11,33.33",
    "D,,2000.00,0.00,0.00,1200.00,1000.00,200.00",
  ])

  with_books(film, () => {
    expect run_command("film --format scenes") == CommandResult { stdout }
  })
}

test "days on an invoice are refused if its order is for a rental without days" with scenarios {
  film = renting(
    filmed: a_and_b,
    rentals: "Crane,4000.00,A; B; C; D,4\nVan,4000.00,A; B; C; D,",
    invoices: "1,2027-03-01,,Crane,1000.00,1\n2,2027-03-02,P1,,1000.00,1",
    orders: "P1,2027-03-01,Van,4000.00,",
  )

  expect_refusal(
    film,
    `invoices.csv, line 3: "days" has to be blank, unless the invoice is for a rental with days`,
  )
}

test "a rental of 0 days is refused" with scenarios {
  film = renting(
    filmed: a_and_b,
    rentals: "Van,4000.00,A; B; C; D,\nCrane,4000.00,A; B; C; D,0",
    invoices: "",
  )

  expect_refusal(film, `rentals.csv, line 3: "days" should be a whole number, 1 or more, not "0"`)
}

test "the chart shows unbilled days as accrued, and doesn't warn of them" with scenarios {
  film = renting(filmed: a_and_b, rentals: "Crew,4000.00,all,4", invoices: "")
  with_books(film, () => {
    drawn = run_command("film").stdout
    expect drawn.contains(">Real cost: $2,000, with $2,000 accrued<")
    expect drawn.contains("Spending: On budget. Final cost: $4,000.")
    expect not drawn.contains("may be understated")
  })
}

test "a reshoot may lower one scene's share of a rental, as the film's cost rises" with scenarios {
  film = renting(
    filmed: "2027-03-01,A,4/8,\n2027-03-02,A,4/8,\n2027-03-03,A,1/8,yes",
    rentals: "Crane,4000.00,A; B; C; D,4",
    invoices: "1,2027-03-02,,Crane,4000.00,2",
  )

  with_books(film, () => {
    expect run_command("film --format days").stdout.lines()[2..4] == [
      "2027-03-02,2000.00,1000.00,4000.00,1000.00,2000.00",
      "2027-03-03,3000.00,1000.00,5000.00,2000.00,2000.00",
    ]
    expect run_command("film --format scenes --as-of 2027-03-02").stdout.lines()[1]
      == "A,,1000.00,1000.00,1000.00,3000.00,0.00,2000.00"
    expect run_command("film --format scenes").stdout.lines()[1]
      == "A,,1000.00,1000.00,1000.00,2250.00,0.00,1250.00"
  })
}
