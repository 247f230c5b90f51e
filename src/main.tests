// These tests run the real main on a simulated machine. Here are the helpers for that, and the
// tests of its options and exit codes. Each other subject has a file in command/.
import server/scenarios { CommandResult, check_all_or_nothing, read_file, run_command, write_file }
import ./samples { books_of }

// Runs `scene` with the files in the folder film/.
pub fn with_books(film: books.Files, scene: fn()) {
  files: List<(Str, [u8])> = [
    ("film/scenes.csv", film.scenes),
    ("film/schedule.csv", film.schedule),
    ("film/filmed.csv", film.filmed),
    ("film/rentals.csv", film.rentals),
    ("film/orders.csv", film.orders),
    ("film/invoices.csv", film.invoices),
  ]

  scenarios.run(main, autostart: false, files: files, scene)
}

pub fn change_file(file: Str, change: fn(Str) -> Text) {
  text = read_file("film/{file}") else panic("the film has every file")
  write_file("film/{file}", change(text))
}

// Returns the chart that the command saves.
pub fn chart_of(film: books.Files, options: Str = "") -> Text {
  var saved = ""
  with_books(film, () => {
    expect run_command("film --out chart.svg {options}") == CommandResult {}
    saved = read_file("chart.svg") else panic("the chart was saved")
  })

  saved
}

pub fn expect_refusal(film: books.Files, message: Str) {
  with_books(film, () => {
    expect run_command("film --format {each("days", "scenes")} {each("", "--as-of 2027-03-01")}")
      == CommandResult { exit_code: 1, stderr: "shootcost: {message}\n" }
  })
}

// Each of these returns a table that has these rows.
pub fn days_table(rows: [Str]) -> Text {
  "date,planned,earned,real_cost,committed_ahead,overspend\n{rows.join("\n")}\n"
}

pub fn scenes_table(rows: [Str]) -> Text {
  heading = "scene,title,budget,planned,earned,real_cost,committed_ahead,overspend"
  "\u{feff}{heading}\n{rows.join("\n")}\n"
}

pub fn rentals_table(rows: [Str]) -> Text {
  heading = "rental,budget,days,days_used,days_billed,"
    + "earned,invoiced,on_order,accrued,committed_ahead,overspend"
  "\u{feff}{heading}\n{rows.join("\n")}\n"
}

// The storm, which is the expensive scene, is postponed, and the harbor runs over.
pub fn harbor_film() -> books.Files {
  books_of(
    scenes: "1,Harbor,1,1000\n2,Storm,2,5000\n3,Inn,1,800\n",
    schedule: "2027-03-01,1\n2027-03-02,2\n2027-03-03,3\n",
    filmed: "2027-03-01,1,1,\n2027-03-02,1,4/8,yes\n",
    rentals: "Boat,100,1;2\n",
    orders: "P1,2027-02-26,Boat,100\nP2,2027-03-01,1,1000\n",
    invoices: "A,2027-03-02,P2,,600\nB,2027-03-02,,1,250\n",
    columns: [:title],
  )
}

test "the table by day has each curve's points" with scenarios {
  with_books(harbor_film(), () => {
    expect run_command("film --format days").stdout.lines() == [
      "date,planned,earned,real_cost,committed_ahead,overspend",
      "2027-02-26,0.00,0.00,100.00,100.00,0.00",
      "2027-03-01,1033.33,1033.33,1100.00,66.67,0.00",
      "2027-03-02,6100.00,1033.33,1350.00,66.67,250.00",
      "2027-03-03,6900.00,,,,",
    ]
  })
}

test "the table by scene includes shares of the rentals" with scenarios {
  with_books(harbor_film(), () => {
    expect run_command("film --format scenes").stdout.lines()[1..] == [
      "1,Harbor,1033.33,1033.33,1033.33,1283.33,0.00,250.00",
      "2,Storm,5066.67,5066.67,0.00,66.67,66.67,0.00",
      "3,Inn,800.00,0.00,0.00,0.00,0.00,0.00",
    ]
  })
}

test "a rental without days has none in the table by rental, and accrues nothing" with scenarios {
  with_books(harbor_film(), () => {
    expect run_command("film --format rentals").stdout.lines()[1..]
      == ["Boat,100.00,,,,33.33,0.00,100.00,0.00,66.67,0.00"]
  })
}

// Scenes 1 to 3 are due on the 1st to the 3rd, and the first two are filmed on time.
const three_days = "2027-03-01,1,8/8\n2027-03-02,2,8/8\n2027-03-03,3,8/8\n"
const two_filmed = "2027-03-01,1,8/8,\n2027-03-02,2,8/8,\n"

test "the table by scene quotes a whole row that has a minus or a formula" with scenarios {
  film = books_of(
    scenes: "1,Pier,1,1000\n2,\"The Anchor, night\",1,1000\n3,=1+1,1,1000\n",
    schedule: three_days,
    filmed: two_filmed,
    invoices: "A,2027-03-01,,1,900.00\nB,2027-03-02,,2,1100.00\n",
    columns: [:title, :slot_pages],
  )

  stdout = scenes_table([
    `"1","Pier","1000.00","1000.00","1000.00","900.00","0.00","-100.00"`,
    `2,"The Anchor, night",1000.00,1000.00,1000.00,1100.00,0.00,100.00`,
    `"3","'=1+1","1000.00","0.00","0.00","0.00","0.00","0.00"`,
  ])

  with_books(film, () => {
    expect run_command("film --format scenes") == CommandResult { stdout }
  })
}

test "the table by rental quotes only a name that needs it" with scenarios {
  film = books_of(
    scenes: "1,8/8,1000.00\n2,8/8,1000.00\n3,8/8,1000.00\n",
    schedule: three_days,
    filmed: two_filmed,
    rentals: "\"Van, large\",600.00,1; 2,\n=Crane,300.00,1; 2; 3,3\nBoat,200.00,1,\n",
    invoices: "A,2027-03-02,,\"Van, large\",500.00\nB,2027-03-02,,Boat,150.00\n",
    columns: [:slot_pages, :rental_days],
  )

  stdout = rentals_table([
    `"Van, large",600.00,,,,600.00,500.00,0.00,0.00,0.00,-100.00`,
    `"'=Crane",300.00,3,2,0,200.00,0.00,0.00,200.00,0.00,0.00`,
    "Boat,200.00,,,,200.00,150.00,0.00,0.00,0.00,-50.00",
  ])

  with_books(film, () => {
    expect run_command("film --format rentals") == CommandResult { stdout }
  })
}

test "before the shoot, the table by day has its eve and then the plan" with scenarios {
  film = books_of(
    scenes: "1,8/8,1000.00\n2,8/8,500.00\n3,8/8,0.00\n",
    schedule: three_days,
    rentals: "Van,100,\"3, 2, 1\"\n",
    columns: [:slot_pages],
  )

  stdout = days_table([
    "2027-02-28,0.00,0.00,0.00,0.00,0.00",
    "2027-03-01,1033.34,,,,",
    "2027-03-02,1566.67,,,,",
    "2027-03-03,1600.00,,,,",
  ])

  with_books(film, () => {
    expect run_command("film --format days") == CommandResult { stdout }
  })
}

test "files may be written as a spreadsheet saves them" with scenarios {
  var film = books_of(
    filmed: "2027-03-01,12a,2.375,N\r\n2027-03-02,13,0.5,false\r\n2027-03-02,12A,3/8,Y\r\n",
    invoices: "A,2027-03-01,,12a,\"2,100.00\"\r\nB,2027-03-02,,12A,(80.00)\r\nC,2027-03-02,,13,500",
  )

  film.scenes = "\u{feff}Budget, Scene ,PAGES\r\n\"1,900\",12A,2 3/8\r\n,,\r\n\"1,250.50\",13,1 1/2"
  film.schedule = "Scene,Date\r\n12a,2027-03-01\r\n13,2027-03-02\r\n"
  stdout = days_table([
    "2027-03-01,1900.00,1900.00,2100.00,0.00,200.00",
    "2027-03-02,3150.50,2316.83,2520.00,0.00,203.17",
  ])

  with_books(film, () => {
    expect run_command("film --format days") == CommandResult { stdout }
  })
}

test "--as-of leaves out later records" with scenarios {
  with_books(harbor_film(), () => {
    expect run_command("film --format days --as-of 2027-02-28").stdout.lines()[2..4]
      == ["2027-02-28,0.00,0.00,100.00,100.00,0.00", "2027-03-01,1033.33,,,,"]
  })
}

test "--out saves what would be printed, whole or not at all" with scenarios {
  with_books(harbor_film(), () => {
    expect run_command("film -o saved") == CommandResult {}
    expect read_file("saved") == run_command("film").stdout
    check_all_or_nothing("film --format scenes -o saved")
  })
}

test "a run that's refused says why, and writes nothing" with scenarios {
  with_books(harbor_film(), () => {
    expect run_command("film -o film/orders.csv")
      == CommandResult { exit_code: 2, stderr: "shootcost: --out is one of the input files\n" }
    expect run_command("other").exit_code == 2
    expect run_command("film --as-of tomorrow").exit_code == 2
    expect run_command("film -o nowhere/saved").exit_code == 3

    write_file("film/filmed.csv", "date,scene,pages,reshoot\n2027-03-01,9,1,\n")
    stderr = "shootcost: filmed.csv, line 2: there's no scene \"9\"\n"
    expect run_command("film -o saved") == CommandResult { exit_code: 1, stderr }
    expect read_file("saved") is none
  })
}

test "a record that isn't UTF-8 is refused by file and line" with scenarios {
  with_books(harbor_film(), () => {
    write_file("film/rentals.csv", concat([
      "rental,budget,scenes\nBoat,100,1\nCaf",
      [0xe9],
      ",5,2",
    ]))
    stderr = "shootcost: rentals.csv, line 3: it isn't UTF-8 text\n"
    expect run_command("film") == CommandResult { exit_code: 1, stderr }
  })
}

test "a forecast that can't be counted is refused" with scenarios {
  with_books(harbor_film(), () => {
    write_file(
      "film/invoices.csv",
      "invoice,date,order,for,amount\nA,2027-03-01,,1,9{"0".repeat(16)}",
    )
    stderr = "shootcost: the forecast is more than can be counted\n"
    expect run_command("film") == CommandResult { exit_code: 1, stderr }
  })
}
