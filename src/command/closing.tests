// What closing an order does to the report's date and its figures.
import server/scenarios { CommandResult, run_command }
import /src/books
import /src/main { days_table, scenes_table, with_books }
import /src/samples { books_of }

// Two days into a four-day shoot that's on time. The order has 1,000 that isn't invoiced.
pub fn half_shot(closed: Str) -> books.Files {
  books_of(
    scenes: [1, 2, 3, 4].map(scene => "{scene},8/8,4000.00\n").join(""),
    schedule: [1, 2, 3, 4].map(scene => "2027-03-0{scene},{scene},8/8\n").join(""),
    filmed: "2027-03-01,1,8/8,\n2027-03-02,2,8/8,\n",
    orders: "PO-1,2027-03-01,2,5000.00,{closed}\n",
    invoices: "A,2027-03-01,,1,4000.00\nB,2027-03-02,PO-1,,4000.00\n",
    columns: [:slot_pages, :closed],
  )
}

test "a closing date that's still to come isn't the report's date" with scenarios {
  stdout = days_table([
    "2027-03-01,4000.00,4000.00,9000.00,4000.00,1000.00",
    "2027-03-02,8000.00,8000.00,9000.00,0.00,1000.00",
    "2027-03-03,12000.00,,,,",
    "2027-03-04,16000.00,,,,",
  ])

  with_books(half_shot(closed: "2027-04-30"), () => {
    expect run_command("film --format days") == CommandResult { stdout }
    drawn = run_command("film").stdout
    expect drawn.contains("As of Tue 2 Mar 2027") and drawn.contains("Schedule: On schedule.")
  })
}

test "--as-of can reach a closing date while pages are left" with scenarios {
  stdout = scenes_table([
    "1,,4000.00,4000.00,4000.00,4000.00,0.00,0.00",
    "2,,4000.00,4000.00,4000.00,4000.00,0.00,0.00",
    "3,,4000.00,4000.00,0.00,0.00,0.00,0.00",
    "4,,4000.00,4000.00,0.00,0.00,0.00,0.00",
  ])

  with_books(half_shot(closed: "2027-04-30"), () => {
    expect run_command("film --format scenes --as-of 2027-04-30") == CommandResult { stdout }
  })
}

test "once every page is filmed, the last report releases what wasn't spent" with scenarios {
  var film = half_shot(closed: "2027-03-12")
  film.filmed += "2027-03-03,3,8/8,\n2027-03-04,4,8/8,\n"
  film.invoices += "C,2027-03-03,,3,4000.00\nD,2027-03-04,,4,4000.00\n"
  stdout = days_table([
    "2027-03-01,4000.00,4000.00,9000.00,4000.00,1000.00",
    "2027-03-02,8000.00,8000.00,9000.00,0.00,1000.00",
    "2027-03-03,12000.00,12000.00,13000.00,0.00,1000.00",
    "2027-03-04,16000.00,16000.00,17000.00,0.00,1000.00",
    "2027-03-12,16000.00,16000.00,16000.00,0.00,0.00",
  ])

  with_books(film, () => {
    expect run_command("film --format days") == CommandResult { stdout }
  })
}

test "an invoice counts before its order's date and after it has closed" with scenarios {
  film = books_of(
    scenes: "1,8/8,1000.00",
    schedule: "2027-03-01,1,8/8",
    filmed: "2027-03-01,1,8/8,",
    orders: "P1,2027-03-02,1,1000.00,2027-03-05",
    invoices: """
      A,2027-03-01,P1,,400.00
      B,2027-03-03,P1,,600.00
      C,2027-03-04,P1,,-200.00
      D,2027-03-08,P1,,50.00
      """,
    columns: [:slot_pages, :closed],
  )

  stdout = days_table([
    "2027-03-01,1000.00,1000.00,400.00,0.00,-600.00",
    "2027-03-02,1000.00,1000.00,1000.00,0.00,0.00",
    "2027-03-03,1000.00,1000.00,1000.00,0.00,0.00",
    "2027-03-04,1000.00,1000.00,1000.00,0.00,0.00",
    "2027-03-05,1000.00,1000.00,800.00,0.00,-200.00",
    "2027-03-08,1000.00,1000.00,850.00,0.00,-150.00",
  ])

  with_books(film, () => {
    expect run_command("film --format days") == CommandResult { stdout }
  })
}
