// These tests run the real main on a simulated machine. Here are the helpers for that, and the
// tests of its options and exit codes. Each other subject has a file in command/.
import server/scenarios { CommandResult, check_all_or_nothing, read_file, run_command, write_file }
import ./samples { Column, Fill, add_columns, add_filled_columns, books_of }

// Runs `scene` with the files in the folder film/.
pub fn with_books(film: books.Files, scene: fn()) {
  files: List<(Str, [u8])> = [
    ("film/scenes.csv", film.scenes),
    ("film/schedule.csv", film.schedule),
    ("film/filmed.csv", film.filmed),
    ("film/rentals.csv", film.rentals),
    ("film/orders.csv", film.orders),
    ("film/invoices.csv", film.invoices),
  ]

  scenarios.run(main, autostart: false, files: files, scene)
}

pub fn change_file(file: Str, change: fn(Str) -> Text) {
  text = read_file("film/{file}") else panic("the film has every file")
  write_file("film/{file}", change(text))
}

// Returns the chart that the command saves.
pub fn chart_of(film: books.Files, options: Str = "") -> Text {
  var saved = ""
  with_books(film, () => {
    expect run_command("film --out chart.svg {options}") == CommandResult {}
    saved = read_file("chart.svg") else panic("the chart was saved")
  })

  saved
}

pub fn expect_refusal(film: books.Files, message: Str) {
  with_books(film, () => {
    expect run_command("film --format {each("days", "scenes")} {each("", "--as-of 2027-03-01")}")
      == CommandResult { exit_code: 1, stderr: "shootcost: {message}\n" }
  })
}

// Each of these returns a table that has these rows.
pub fn days_table(rows: [Str]) -> Text {
  "date,planned,earned,real_cost,committed_ahead,overspend\n{rows.join("\n")}\n"
}

pub fn scenes_table(rows: [Str]) -> Text {
  heading = "scene,title,budget,planned,earned,real_cost,committed_ahead,overspend"
  "\u{feff}{heading}\n{rows.join("\n")}\n"
}

pub fn rentals_table(rows: [Str]) -> Text {
  heading = "rental,budget,days,days_used,days_billed,"
    + "earned,invoiced,on_order,accrued,committed_ahead,overspend"
  "\u{feff}{heading}\n{rows.join("\n")}\n"
}

// The storm, which is the expensive scene, is postponed, and the harbor runs over.
pub fn harbor_film() -> books.Files {
  books_of(
    scenes: "1,Harbor,1,1000\n2,Storm,2,5000\n3,Inn,1,800\n",
    schedule: "2027-03-01,1\n2027-03-02,2\n2027-03-03,3\n",
    filmed: "2027-03-01,1,1,\n2027-03-02,1,4/8,yes\n",
    rentals: "Boat,100,1;2\n",
    orders: "P1,2027-02-26,Boat,100\nP2,2027-03-01,1,1000\n",
    invoices: "A,2027-03-02,P2,,600\nB,2027-03-02,,1,250\n",
    columns: [:title],
  )
}

test "the table by day has each curve's points" with scenarios {
  with_books(harbor_film(), () => {
    expect run_command("film --format days").stdout.lines() == [
      "date,planned,earned,real_cost,committed_ahead,overspend",
      "2027-02-26,0.00,0.00,100.00,100.00,0.00",
      "2027-03-01,1033.33,1033.33,1100.00,66.67,0.00",
      "2027-03-02,6100.00,1033.33,1350.00,66.67,250.00",
      "2027-03-03,6900.00,,,,",
    ]
  })
}

test "the table by scene includes shares of the rentals" with scenarios {
  with_books(harbor_film(), () => {
    expect run_command("film --format scenes").stdout.lines()[1..] == [
      "1,Harbor,1033.33,1033.33,1033.33,1283.33,0.00,250.00",
      "2,Storm,5066.67,5066.67,0.00,66.67,66.67,0.00",
      "3,Inn,800.00,0.00,0.00,0.00,0.00,0.00",
    ]
  })
}

test "a rental without days has none in the table by rental, and accrues nothing" with scenarios {
  with_books(harbor_film(), () => {
    expect run_command("film --format rentals").stdout.lines()[1..]
      == ["Boat,100.00,,,,33.33,0.00,100.00,0.00,66.67,0.00"]
  })
}

test "--as-of leaves out later records" with scenarios {
  with_books(harbor_film(), () => {
    expect run_command("film --format days --as-of 2027-02-28").stdout.lines()[2..4]
      == ["2027-02-28,0.00,0.00,100.00,100.00,0.00", "2027-03-01,1033.33,,,,"]
  })
}

test "--out saves what would be printed, whole or not at all" with scenarios {
  with_books(harbor_film(), () => {
    expect run_command("film -o saved") == CommandResult {}
    expect read_file("saved") == run_command("film").stdout
    check_all_or_nothing("film --format scenes -o saved")
  })
}

test "a run that's refused says why, and writes nothing" with scenarios {
  with_books(harbor_film(), () => {
    expect run_command("film -o film/orders.csv")
      == CommandResult { exit_code: 2, stderr: "shootcost: --out is one of the input files\n" }
    expect run_command("other").exit_code == 2
    expect run_command("film --as-of tomorrow").exit_code == 2
    expect run_command("film -o nowhere/saved").exit_code == 3

    write_file("film/filmed.csv", "date,scene,pages,reshoot\n2027-03-01,9,1,\n")
    stderr = "shootcost: filmed.csv, line 2: there's no scene \"9\"\n"
    expect run_command("film -o saved") == CommandResult { exit_code: 1, stderr }
    expect read_file("saved") is none
  })
}

test "a record that isn't UTF-8 is refused by file and line" with scenarios {
  with_books(harbor_film(), () => {
    write_file("film/rentals.csv", concat([
      "rental,budget,scenes\nBoat,100,1\nCaf",
      [0xe9],
      ",5,2",
    ]))
    stderr = "shootcost: rentals.csv, line 3: it isn't UTF-8 text\n"
    expect run_command("film") == CommandResult { exit_code: 1, stderr }
  })
}

test "a forecast that can't be counted is refused" with scenarios {
  with_books(harbor_film(), () => {
    write_file(
      "film/invoices.csv",
      "invoice,date,order,for,amount\nA,2027-03-01,,1,9{"0".repeat(16)}",
    )
    stderr = "shootcost: the forecast is more than can be counted\n"
    expect run_command("film") == CommandResult { exit_code: 1, stderr }
  })
}

// Scene 2 is omitted, but still has its day on the schedule. Scenes 1 and 3 are filmed on time. The
// `invoices` have to suit any further `columns`.
fn without_scene_2(
  invoices: Str = "I1,2027-03-01,,1,1000.00\nI2,2027-03-03,,3,2100.00\n",
  columns: [Column] = [],
) -> books.Files {
  books_of(
    scenes: "1,8/8,1000.00,\n2,16/8,9000.00,yes\n3,8/8,2000.00,no\n4,8/8,3000.00,",
    schedule: "2027-03-01,1,8/8\n2027-03-02,2,16/8\n2027-03-03,3,8/8\n2027-03-04,4,8/8\n",
    filmed: "2027-03-01,1,8/8,\n2027-03-03,3,8/8,\n",
    invoices: invoices,
    columns: columns + [:omitted, :slot_pages, :closed],
  )
}

test "an omitted scene's budget, pages and day leave the plan" with scenarios {
  stdout = days_table([
    "2027-03-01,1000.00,1000.00,1000.00,0.00,0.00",
    "2027-03-03,3000.00,3000.00,3100.00,0.00,100.00",
    "2027-03-04,6000.00,,,,",
  ])

  with_books(without_scene_2(), () => {
    expect run_command("film --format days") == CommandResult { stdout }
    drawn = run_command("film").stdout
    expect drawn.contains("shooting day 2 of 3 · 2 of 3 pages filmed")
    expect drawn.contains("1 scene omitted, taking $9,000 off the budget<")
    expect drawn.contains("Schedule: On schedule.") and drawn.contains("The budget is $6,000<")
  })
}

test "a rental is divided among the scenes that remain" with scenarios {
  var film = without_scene_2()
  film.rentals += "Camera,1000.00,{each("1; 2; 3; 4", "all")}\n"
  film.orders += "P1,2027-03-01,Camera,1000.00,\n"
  stdout = scenes_table([
    "1,,1333.34,1333.34,1333.34,1333.34,0.00,0.00",
    "2,,0.00,0.00,0.00,0.00,0.00,0.00",
    "3,,2333.33,2333.33,2333.33,2433.33,0.00,100.00",
    "4,,3333.33,0.00,0.00,333.33,333.33,0.00",
  ])

  with_books(film, () => {
    expect run_command("film --format scenes") == CommandResult { stdout }
  })
}

test "a rental with days is finished once its remaining scenes are" with scenarios {
  invoices = """
    I1,2027-03-01,,1,1000.00,
    I2,2027-03-03,,3,2100.00,
    I3,2027-03-04,,Crew,2000.00,2
    """

  var film = without_scene_2(invoices, columns: [:rental_days, :invoice_days])
  film.filmed += "2027-03-04,4,8/8,\n"
  film.rentals += "Crew,4000.00,1; 2; 3; 4,4\n"
  stdout = rentals_table(["Crew,4000.00,4,3,2,4000.00,2000.00,0.00,1000.00,0.00,-1000.00"])
  with_books(film, () => {
    expect run_command("film --format rentals") == CommandResult { stdout }
  })
}

test "the shoot wraps once its remaining scenes are filmed" with scenarios {
  var film = without_scene_2()
  film.filmed += "2027-03-04,4,8/8,\n"
  film.orders += "P1,2027-03-02,4,3500.00,2027-03-10\n"
  film.invoices += "I3,2027-03-05,P1,,3200.00\n"
  stdout = days_table([
    "2027-03-01,1000.00,1000.00,1000.00,0.00,0.00",
    "2027-03-02,1000.00,1000.00,4500.00,3000.00,500.00",
    "2027-03-03,3000.00,3000.00,6600.00,3000.00,600.00",
    "2027-03-04,6000.00,6000.00,6600.00,0.00,600.00",
    "2027-03-05,6000.00,6000.00,6600.00,0.00,600.00",
    "2027-03-10,6000.00,6000.00,6300.00,0.00,300.00",
  ])

  with_books(film, () => {
    expect run_command("film --format days") == CommandResult { stdout }
    expect run_command("film").stdout.contains("wrapped 4 Mar · 3 of 3 pages filmed")
  })
}

test "an omitted scene needn't be on the schedule, and is out of an earlier report" with scenarios {
  var film = without_scene_2()
  film.schedule = film.schedule.replace("2027-03-02,2,16/8\n", "")
  film.rentals += "Crane,600.00,2; 4\n"
  stdout = scenes_table([
    "1,,1000.00,1000.00,1000.00,1000.00,0.00,0.00",
    "2,,0.00,0.00,0.00,0.00,0.00,0.00",
    "3,,2000.00,0.00,0.00,0.00,0.00,0.00",
    "4,,3600.00,0.00,0.00,0.00,0.00,0.00",
  ])

  with_books(film, () => {
    expect run_command("film --format scenes --as-of 2027-03-01") == CommandResult { stdout }
  })
}

test "what an omitted scene has cost is overspending, with any rental for it alone" with scenarios {
  var film = without_scene_2(columns: [:rental_days])
  film.rentals += "Boat,600.00,2,\nDivers,800.00,2,2\n"
  film.orders += "P1,2027-03-01,2,50.00,\nP2,2027-03-01,Divers,300.00,\n"
  film.invoices += "I3,2027-02-26,,2,4000.00\nI4,2027-02-26,,Boat,200.00\n"
  stdout = rentals_table([
    "Boat,0.00,,,,0.00,200.00,0.00,0.00,0.00,200.00",
    "Divers,0.00,2,0,0,0.00,0.00,300.00,0.00,0.00,300.00",
  ])

  with_books(film, () => {
    expect run_command("film --format rentals") == CommandResult { stdout }
    expect run_command("film --format scenes").stdout.lines()[2]
      == "2,,0.00,0.00,0.00,4550.00,0.00,4550.00"
    drawn = run_command("film").stdout
    expect drawn.contains("Final cost: $10,650 to $10,750.")
    expect drawn.contains("$9,000 off the budget, plus $1,400 for rentals with no scene left<")
  })
}

test "an omitted scene can't be filmed, or even reshot" with scenarios {
  var film = without_scene_2()
  film.filmed += "2027-03-03,2,1/8,{each("yes", "")}\n"
  expect_refusal(film, "filmed.csv, line 4: scene 2 is omitted, so it can't be filmed")
}

test "a scene is either omitted or not" with scenarios {
  var film = without_scene_2()
  film.scenes = film.scenes.replace("yes", "maybe")
  expect_refusal(film, `scenes.csv, line 3: "omitted" should be yes, no or blank, not "maybe"`)
}

test "a film with every scene omitted is refused" with scenarios {
  film = books_of(scenes: "1,1,1000.00,yes\n", schedule: "2027-03-01,1\n", columns: [:omitted])
  expect_refusal(film, "scenes.csv, line 2: every scene is omitted")
}

// Ten scenes have a weekday each, from 5 October. Those `filmed` take the first of those days, and
// are invoiced at their budgets.
fn ten_days(costly: Int, filmed: [Int]) -> books.Files {
  dates = [5, 6, 7, 8, 9, 12, 13, 14, 15, 16].map(day => "2026-10-{day.zero_pad(2)}")
  budgets = List.filled_by(10, at => if at + 1 == costly { "90000.00" } else { "10000.00" })
  var film = books_of(columns: [:slot_pages])
  for at, date in dates {
    film.scenes += "{at + 1},32/8,{budgets[at]}\n"
    film.schedule += "{date},{at + 1},32/8\n"
  }

  for at, scene in filmed {
    film.filmed += "{dates[at]},{scene},32/8,\n"
    film.invoices += "I{scene},{dates[at]},,{scene},{budgets[scene - 1]}\n"
  }

  film
}

test "filming the costly scene first doesn't bring the wrap forward" with scenarios {
  drawn = chart_of(ten_days(costly: 10, filmed: [10]))
  expect drawn.contains(">Likely wrap 16 Oct<")
  expect drawn.contains("Schedule: 8 shooting days ahead.")
  expect drawn.contains("Final cost: $180,000.") and not drawn.contains("to make up")
}

test "leaving the costly scene for last doesn't put the wrap back" with scenarios {
  drawn = chart_of(ten_days(costly: 1, filmed: [2, 3, 4, 5, 6, 7, 8, 9, 10]))
  expect drawn.contains(">Likely wrap 16 Oct<")
  expect drawn.contains("Schedule: 8 shooting days behind.")
  expect drawn.contains("Final cost: $180,000.") and not drawn.contains("to make up")
  expect drawn.contains(
    ">Real cost is $80,000 below the plan only because filming is behind. It isn&#39;t a saving.<"
  )
}

test "a film that reads as ahead may still have days to make up" with scenarios {
  drawn = chart_of(
    books_of(
      scenes: "1,8/8,1000.00\n2,24/8,3000.00\n3,16/8,50000.00\n4,32/8,1000.00",
      schedule: """
        2026-10-05,1,8/8
        2026-10-05,2,16/8
        2026-10-06,2,8/8
        2026-10-06,4,32/8
        2026-10-07,3,16/8
        """,
      filmed: "2026-10-05,2,8/8,\n2026-10-06,3,16/8,",
      invoices: "I1,2026-10-05,,2,1000.00\nI2,2026-10-06,,3,50000.00",
      columns: [:slot_pages],
    )
  )

  expect drawn.contains(">Likely wrap 8 Oct<") and drawn.contains(">with 0.7 days to make up<")
  expect drawn.contains("Schedule: 1 shooting day ahead.")
  expect drawn.contains("Final cost: $55,000 to $67,834.")
}

test "a small receipt doesn't hide that a scene or a rental is underbilled" with scenarios {
  film = books_of(
    scenes: "1,8/8,10000.00\n2,8/8,1000.00\n3,16/8,1000.00",
    schedule: "2026-10-05,1,8/8\n2026-10-05,2,8/8\n2026-10-06,3,16/8",
    filmed: "2026-10-05,1,8/8,\n2026-10-05,2,8/8,",
    rentals: "Crane,20000.00,1; 2; 3",
    invoices: "I1,2026-10-05,,1,50.00\nI2,2026-10-05,,2,500.00\nI3,2026-10-05,,Crane,50.00",
    columns: [:slot_pages],
  )

  drawn = chart_of(film)
  expect drawn.contains("Schedule: On schedule. Spending: $20,400 under budget.")
  expect drawn.contains("Final cost: $915 to $11,600.") and drawn.contains(">Likely wrap 6 Oct<")

  // Scene 2 has billed exactly half.
  expect drawn.contains(">1 filmed scene and 1 rental ")
  expect drawn.contains("so costs may be understated.<")
}

test "saving a dollar doesn't remove the warning about postponed work" with scenarios {
  drawn = chart_of(
    books_of(
      scenes: "1,8/8,1000.00\n2,8/8,90000.00",
      schedule: "2026-10-05,1,8/8\n2026-10-05,2,8/8",
      filmed: "2026-10-05,1,8/8,",
      invoices: "I1,2026-10-05,,1,999.00",
      columns: [:slot_pages],
    )
  )

  expect drawn.contains("Schedule: 1 shooting day behind.")
  expect drawn.contains("Final cost: $90,909 to $136,409.")
  expect drawn.contains(">Likely wrap 6 Oct<") and drawn.contains(">with 0.5 days to make up<")
  expect drawn.contains(
    ">Real cost is $90,001 below the plan, but $90,000 of that is only because filming is behind. "
      + "That part isn&#39;t a saving.<"
  )
}

test "omitting the scene after a long break adds no days behind" with scenarios {
  film = books_of(
    scenes: "1,8/8,1000.00,\n2,8/8,1000.00,\n3,8/8,1000.00,\n4,8/8,1000.00,yes",
    schedule: "2026-10-05,1,8/8\n2026-10-06,2,8/8\n2026-10-07,3,8/8\n2026-11-30,4,8/8",
    filmed: "2026-10-05,1,8/8,\n2026-10-06,2,8/8,",
    invoices: "I1,2026-10-05,,1,1000.00\nI2,2026-10-06,,2,1000.00",
    columns: [:omitted, :slot_pages],
  )

  drawn = chart_of(film, "--as-of 2026-10-30")
  expect drawn.contains("Schedule: 1 shooting day behind.")
  expect drawn.contains("Final cost: $3,000 to $4,000.") and drawn.contains("shooting day 3 of 3")
  expect drawn.contains(">Likely wrap 30 Nov<") and drawn.contains(">with 1.0 days to make up<")
}

test "omitting a second scene doesn't bring back the first one's day" with scenarios {
  film = books_of(
    scenes: "1,1,100,\n2,1,100,yes\n3,1,100,{each("no", "yes")}",
    schedule: "2027-03-01,1,\n2027-03-02,2,\n2027-03-03,3,",
    columns: [:omitted, :slot_pages],
  )

  expect chart_of(film, "--as-of 2027-03-02").contains("Schedule: 1 shooting day behind.")
}
