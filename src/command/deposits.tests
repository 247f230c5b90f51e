// What's paid before a scene begins.
import server/scenarios { CommandResult, run_command }
import /src/main { days_table, scenes_table, with_books }
import /src/samples { books_of }

test "a deposit is still committed ahead once its scene has begun" with scenarios {
  film = books_of(
    scenes: "1,16/8,52000.00\n2,32/8,100000.00",
    schedule: "2027-03-01,1,16/8\n2027-03-02,2,1/8\n2027-03-03,2,31/8",
    filmed: "2027-03-01,1,16/8,\n2027-03-02,2,1/8,",
    invoices: "A,2027-02-22,,2,90000.00\nB,2027-03-01,,1,52000.00",
    columns: [:slot_pages],
  )

  stdout = days_table([
    "2027-02-22,0.00,0.00,90000.00,90000.00,0.00",
    "2027-03-01,52000.00,52000.00,142000.00,90000.00,0.00",
    "2027-03-02,55125.00,55125.00,142000.00,86875.00,0.00",
    "2027-03-03,152000.00,,,,",
  ])

  with_books(film, () => {
    expect run_command("film --format days") == CommandResult { stdout }
    expect run_command("film").stdout.contains("Spending: On budget. Final cost: $152,000.")
  })
}

test "invoices from the first page's day on aren't part of the deposit" with scenarios {
  film = books_of(
    scenes: "1,32/8,10000.00",
    schedule: "2027-03-01,1,8/8\n2027-03-02,1,8/8\n2027-03-03,1,16/8",
    filmed: "2027-03-01,1,8/8,\n2027-03-02,1,8/8,\n2027-03-03,1,16/8,",
    invoices: "A,2027-02-26,,1,4000.00\nB,2027-03-01,,1,3000.00\nC,2027-03-02,,1,4500.00",
    columns: [:slot_pages],
  )

  stdout = days_table([
    "2027-02-26,0.00,0.00,4000.00,4000.00,0.00",
    "2027-03-01,2500.00,2500.00,7000.00,4000.00,500.00",
    "2027-03-02,5000.00,5000.00,11500.00,4000.00,2500.00",
    "2027-03-03,10000.00,10000.00,11500.00,0.00,1500.00",
  ])

  with_books(film, () => {
    expect run_command("film --format days") == CommandResult { stdout }
  })
}

test "a deposit is net of credits, outlasts a reshoot, and has no order" with scenarios {
  numbers = [1, 2, 3, 4]
  film = books_of(
    scenes: numbers.map(scene => "{scene},32/8,10000.00\n").join(""),
    schedule: numbers.map(scene => "2027-03-03,{scene},32/8\n").join(""),
    filmed: numbers.map(scene => "2027-03-03,{scene},8/8,\n").join("") + "2027-03-01,3,8/8,yes",
    orders: "PO-1,2027-03-01,4,2000.00,",
    invoices: """
      A,2027-03-01,,1,5000.00
      B,2027-03-02,,1,-1000.00
      C,2027-03-03,,1,3000.00
      D,2027-03-02,,2,-1000.00
      E,2027-03-03,,2,4000.00
      F,2027-03-02,,3,6000.00
      G,2027-03-02,PO-1,,5500.00
      """,
    columns: [:slot_pages, :closed],
  )

  stdout = scenes_table([
    "1,,10000.00,10000.00,2500.00,7000.00,4000.00,500.00",
    "2,,10000.00,10000.00,2500.00,3000.00,0.00,500.00",
    "3,,10000.00,10000.00,2500.00,6000.00,3500.00,0.00",
    "4,,10000.00,10000.00,2500.00,5500.00,2000.00,1000.00",
  ])

  with_books(film, () => {
    expect run_command("film --format scenes") == CommandResult { stdout }
  })
}
