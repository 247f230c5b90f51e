// Omitted scenes, and the rentals that served them.
import server/scenarios { CommandResult, run_command }
import /src/books
import /src/main { chart_of, days_table, expect_refusal, rentals_table, scenes_table, with_books }
import /src/samples { Column, books_of }

// Scene 2 is omitted, but still has its day on the schedule. Scenes 1 and 3 are filmed on time. The
// `invoices` have to suit any further `columns`.
fn without_scene_2(
  invoices: Str = "I1,2027-03-01,,1,1000.00\nI2,2027-03-03,,3,2100.00\n",
  columns: [Column] = [],
) -> books.Files {
  books_of(
    scenes: "1,8/8,1000.00,\n2,16/8,9000.00,yes\n3,8/8,2000.00,no\n4,8/8,3000.00,",
    schedule: "2027-03-01,1,8/8\n2027-03-02,2,16/8\n2027-03-03,3,8/8\n2027-03-04,4,8/8\n",
    filmed: "2027-03-01,1,8/8,\n2027-03-03,3,8/8,\n",
    invoices: invoices,
    columns: columns + [:omitted, :slot_pages, :closed],
  )
}

test "an omitted scene's budget, pages and day leave the plan" with scenarios {
  stdout = days_table([
    "2027-03-01,1000.00,1000.00,1000.00,0.00,0.00",
    "2027-03-03,3000.00,3000.00,3100.00,0.00,100.00",
    "2027-03-04,6000.00,,,,",
  ])

  with_books(without_scene_2(), () => {
    expect run_command("film --format days") == CommandResult { stdout }
    drawn = run_command("film").stdout
    expect drawn.contains("shooting day 2 of 3 · 2 of 3 pages filmed")
    expect drawn.contains("1 scene omitted, taking $9,000 off the budget<")
    expect drawn.contains("Schedule: On schedule.") and drawn.contains("The budget is $6,000<")
  })
}

test "a rental is divided among the scenes that remain" with scenarios {
  var film = without_scene_2()
  film.rentals += "Camera,1000.00,{each("1; 2; 3; 4", "all")}\n"
  film.orders += "P1,2027-03-01,Camera,1000.00,\n"
  stdout = scenes_table([
    "1,,1333.34,1333.34,1333.34,1333.34,0.00,0.00",
    "2,,0.00,0.00,0.00,0.00,0.00,0.00",
    "3,,2333.33,2333.33,2333.33,2433.33,0.00,100.00",
    "4,,3333.33,0.00,0.00,333.33,333.33,0.00",
  ])

  with_books(film, () => {
    expect run_command("film --format scenes") == CommandResult { stdout }
  })
}

test "a rental with days is finished once its remaining scenes are" with scenarios {
  invoices = """
    I1,2027-03-01,,1,1000.00,
    I2,2027-03-03,,3,2100.00,
    I3,2027-03-04,,Crew,2000.00,2
    """

  var film = without_scene_2(invoices, columns: [:rental_days, :invoice_days])
  film.filmed += "2027-03-04,4,8/8,\n"
  film.rentals += "Crew,4000.00,1; 2; 3; 4,4\n"
  stdout = rentals_table(["Crew,4000.00,4,3,2,4000.00,2000.00,0.00,1000.00,0.00,-1000.00"])
  with_books(film, () => {
    expect run_command("film --format rentals") == CommandResult { stdout }
  })
}

test "the shoot wraps once its remaining scenes are filmed" with scenarios {
  var film = without_scene_2()
  film.filmed += "2027-03-04,4,8/8,\n"
  film.orders += "P1,2027-03-02,4,3500.00,2027-03-10\n"
  film.invoices += "I3,2027-03-05,P1,,3200.00\n"
  stdout = days_table([
    "2027-03-01,1000.00,1000.00,1000.00,0.00,0.00",
    "2027-03-02,1000.00,1000.00,4500.00,3000.00,500.00",
    "2027-03-03,3000.00,3000.00,6600.00,3000.00,600.00",
    "2027-03-04,6000.00,6000.00,6600.00,0.00,600.00",
    "2027-03-05,6000.00,6000.00,6600.00,0.00,600.00",
    "2027-03-10,6000.00,6000.00,6300.00,0.00,300.00",
  ])

  with_books(film, () => {
    expect run_command("film --format days") == CommandResult { stdout }
    expect run_command("film").stdout.contains("wrapped 4 Mar · 3 of 3 pages filmed")
  })
}

test "an omitted scene needn't be on the schedule, and is out of an earlier report" with scenarios {
  var film = without_scene_2()
  film.schedule = film.schedule.replace("2027-03-02,2,16/8\n", "")
  film.rentals += "Crane,600.00,2; 4\n"
  stdout = scenes_table([
    "1,,1000.00,1000.00,1000.00,1000.00,0.00,0.00",
    "2,,0.00,0.00,0.00,0.00,0.00,0.00",
    "3,,2000.00,0.00,0.00,0.00,0.00,0.00",
    "4,,3600.00,0.00,0.00,0.00,0.00,0.00",
  ])

  with_books(film, () => {
    expect run_command("film --format scenes --as-of 2027-03-01") == CommandResult { stdout }
  })
}

test "what an omitted scene has cost is overspending, with any rental for it alone" with scenarios {
  var film = without_scene_2(columns: [:rental_days])
  film.rentals += "Boat,600.00,2,\nDivers,800.00,2,2\n"
  film.orders += "P1,2027-03-01,2,50.00,\nP2,2027-03-01,Divers,300.00,\n"
  film.invoices += "I3,2027-02-26,,2,4000.00\nI4,2027-02-26,,Boat,200.00\n"
  stdout = rentals_table([
    "Boat,0.00,,,,0.00,200.00,0.00,0.00,0.00,200.00",
    "Divers,0.00,2,0,0,0.00,0.00,300.00,0.00,0.00,300.00",
  ])

  with_books(film, () => {
    expect run_command("film --format rentals") == CommandResult { stdout }
    expect run_command("film --format scenes").stdout.lines()[2]
      == "2,,0.00,0.00,0.00,4550.00,0.00,4550.00"
    drawn = run_command("film").stdout
    expect drawn.contains("Final cost: $10,650 to $10,750.")
    expect drawn.contains("$9,000 off the budget, plus $1,400 for rentals with no scene left<")
  })
}

test "a rental with no scene left is charged by pages to those that it lists" with scenarios {
  film = books_of(
    scenes: "1,8/8,1000.00,\n2,8/8,9000.00,yes\n3,16/8,4000.00,yes",
    schedule: "2027-03-01,1,8/8\n2027-03-02,2,8/8\n2027-03-03,3,16/8",
    filmed: "2027-03-01,1,8/8,",
    rentals: "Boat,600.00,2; 3",
    orders: "P1,2027-03-01,3,50.00,",
    invoices: "A,2027-02-26,,2,4000.00\nB,2027-02-26,,Boat,200.00\nC,2027-03-01,,1,1000.00",
    columns: [:omitted, :slot_pages, :closed],
  )

  stdout = scenes_table([
    "1,,1000.00,1000.00,1000.00,1000.00,0.00,0.00",
    "2,,0.00,0.00,0.00,4066.67,0.00,4066.67",
    "3,,0.00,0.00,0.00,183.33,0.00,183.33",
  ])

  with_books(film, () => {
    expect run_command("film --format scenes") == CommandResult { stdout }
  })
}

test "an omitted scene can't be filmed, or even reshot" with scenarios {
  var film = without_scene_2()
  film.filmed += "2027-03-03,2,1/8,{each("yes", "")}\n"
  expect_refusal(film, "filmed.csv, line 4: scene 2 is omitted, so it can't be filmed")
}

test "a scene is either omitted or not" with scenarios {
  var film = without_scene_2()
  film.scenes = film.scenes.replace("yes", "maybe")
  expect_refusal(film, `scenes.csv, line 3: "omitted" should be yes, no or blank, not "maybe"`)
}

test "a film with every scene omitted is refused" with scenarios {
  film = books_of(scenes: "1,1,1000.00,yes\n", schedule: "2027-03-01,1\n", columns: [:omitted])
  expect_refusal(film, "scenes.csv, line 2: every scene is omitted")
}

test "omitting the scene after a long break adds no days behind" with scenarios {
  film = books_of(
    scenes: "1,8/8,1000.00,\n2,8/8,1000.00,\n3,8/8,1000.00,\n4,8/8,1000.00,yes",
    schedule: "2026-10-05,1,8/8\n2026-10-06,2,8/8\n2026-10-07,3,8/8\n2026-11-30,4,8/8",
    filmed: "2026-10-05,1,8/8,\n2026-10-06,2,8/8,",
    invoices: "I1,2026-10-05,,1,1000.00\nI2,2026-10-06,,2,1000.00",
    columns: [:omitted, :slot_pages],
  )

  drawn = chart_of(film, "--as-of 2026-10-30")
  expect drawn.contains("Schedule: 1 shooting day behind.")
  expect drawn.contains("Final cost: $3,000 to $4,000.") and drawn.contains("shooting day 3 of 3")
  expect drawn.contains(">Likely wrap 30 Nov<") and drawn.contains(">with 1.0 days to make up<")
}

test "omitting a second scene doesn't bring back the first one's day" with scenarios {
  film = books_of(
    scenes: "1,1,100,\n2,1,100,yes\n3,1,100,{each("no", "yes")}",
    schedule: "2027-03-01,1,\n2027-03-02,2,\n2027-03-03,3,",
    columns: [:omitted, :slot_pages],
  )

  expect chart_of(film, "--as-of 2027-03-02").contains("Schedule: 1 shooting day behind.")
}

test "with the last two days' scenes omitted, the wrap passes over the first" with scenarios {
  var film = books_of(
    filmed: "2026-10-05,1,32/8,\n2026-10-07,2,32/8,\n2026-10-09,3,32/8,",
    invoices: "I1,2026-10-05,,1,10000.00\nI2,2026-10-07,,2,10000.00\nI3,2026-10-09,,3,10000.00",
    columns: [:omitted, :slot_pages],
  )

  for at, day in [5, 6, 7, 8, 9, 12, 13, 14, 15, 16] {
    film.scenes += "{at + 1},32/8,10000.00,{if day >= 15 { "yes" } else { "" }}\n"
    film.schedule += "2026-10-{day.zero_pad(2)},{at + 1},32/8\n"
  }

  drawn = chart_of(film)
  expect drawn.contains("Schedule: 2 shooting days behind.")
  expect drawn.contains("Final cost: $80,000 to $100,000.")
  expect drawn.contains(">Likely wrap 19 Oct<")
}
