import ./report
import ./samples { add_columns, books_of, march }

const valid_scenes = "1,Harbor,1 4/8,\"1,000\"\n2A,Storm,2,500.25\n"
const valid_schedule = "2027-03-01,1,\n2027-03-01,2A,1\n2027-03-02,2A,1\n"
const valid_filmed = "2027-03-02,1,1 4/8,\n2027-03-03,1,3/8,yes\n"
const valid_rentals = "Crane,300,2a; 1\nVan,70,ALL\n"
const valid_orders = "P1,2027-03-01,crane,300,\nP2,2027-03-01,1,90,2027-03-04\n"
const valid_invoices = "7,Ace,2027-03-02,p1,,120\n7,Bay,2027-03-03,,2A,(5)\n"

fn valid() -> Files {
  books_of(
    valid_scenes,
    valid_schedule,
    valid_filmed,
    valid_rentals,
    valid_orders,
    valid_invoices,
    columns: [:title, :slot_pages, :closed, :vendor],
  )
}

fn refusal(files: Files) -> Text {
  _ = read(files) catch mistake { return mistake.text() }
  "accepted"
}

// Each of these returns the valid files, with `row` added to one of them.
fn with_scene(row: Str) -> Files { Files { ..valid(), scenes: valid().scenes + row } }
fn with_slot(row: Str) -> Files { Files { ..valid(), schedule: valid().schedule + row } }
fn with_filming(row: Str) -> Files { Files { ..valid(), filmed: valid().filmed + row } }
fn with_rental(row: Str) -> Files { Files { ..valid(), rentals: valid().rentals + row } }
fn with_order(row: Str) -> Files { Files { ..valid(), orders: valid().orders + row } }
fn with_invoice(row: Str) -> Files { Files { ..valid(), invoices: valid().invoices + row } }

test "a scene gets its budget, its schedule and its filming" {
  scene = read(valid()).production.scenes[0]
  expect (scene.name, scene.title, scene.pages) == ("1", "Harbor", 12)
  expect scene.budget() == 1000
  expect scene.schedule() == [Slot { date: march(1), pages: 12 }]
  expect scene.filming == [
    Filming { date: march(2), pages: 12 },
    Filming { date: march(3), pages: 3, is_reshoot: true },
  ]
}

test "a spreadsheet's habits are accepted" {
  filmed = "\u{feff}Reshoot, Scene ,PAGES,Date,Notes\r\n,,,,\r\nNo, 2a ,0.5,2027-03-02,rain\r\n"
  expect read(Files { ..valid(), filmed }).production.scenes[1].filming
    == [Filming { date: march(2), pages: 4 }]
}

test "a heading is found whatever space is around it" {
  space = each(" ", "\t", "\u{a0}", "\u{3000}")
  orders = valid().orders.replace("closed", "{space}Closed{space}")
  expect read(Files { ..valid(), orders }).production.scenes[0].costs.orders[0].closed == march(4)
}

test "two columns that aren't used may have the same heading" {
  filmed = "date,scene,pages,reshoot,Notes,Notes\n2027-03-02,1,1,,rain,late\n"
  expect refusal(Files { ..valid(), filmed }) == "accepted"
}

test "mistakes in the scenes" {
  expect refusal(with_scene("2a,,1,5")) == `scenes.csv, line 4: the name "2a" is already used`
  expect refusal(with_scene(",,1,5")) == `scenes.csv, line 4: "scene" can't be blank`
  expect refusal(with_scene("3,,1,-5"))
    == `scenes.csv, line 4: "budget" should be 0 or more, not "-5"`
  expect refusal(with_scene("3,,1,tbd"))
    == `scenes.csv, line 4: "budget" should be an amount such as 1250.50, not "tbd"`
  expect refusal(with_scene("3,,1,92233720368547758"))
    == "scenes.csv, line 4: the amounts add up to more than can be counted"
  expect refusal(with_scene("3,,1152921504606846975 1/8,0"))
    == "scenes.csv, line 4: the pages add up to more than can be counted"
  expect refusal(Files { ..valid(), scenes: "scene,pages,budget\n" })
    == "scenes.csv, line 1: there are no scenes"
}

test "an amount with a point for its thousands is refused" {
  expect refusal(with_invoice("8,Ace,2027-03-09,,1,25.000"))
    == `invoices.csv, line 4: "amount" should be an amount such as 1250.50, not "25.000"`
}

test "the schedule has to hold each scene exactly" {
  expect refusal(with_scene("3,,2,5"))
    == "scenes.csv, line 4: scene 3 has 2 pages that aren't in schedule.csv"
  expect refusal(with_slot("2027-03-03,1,1/8"))
    == "schedule.csv, line 5: scene 1 has only 0 pages left to schedule"
  expect refusal(with_slot("2027-03-03,9,")) == `schedule.csv, line 5: there's no scene "9"`
}

test "mistakes in what was filmed" {
  expect refusal(with_filming("3/4/27,1,1,"))
    == `filmed.csv, line 4: "date" should be a date such as 2027-03-01, not "3/4/27"`
  expect refusal(with_filming("2027-03-04,1,1/3,"))
    == `filmed.csv, line 4: "pages" should be a length in eighths such as 2 3/8, not "1/3"`
  expect refusal(with_filming("2027-03-04,1,1,maybe"))
    == `filmed.csv, line 4: "reshoot" should be yes, no or blank, not "maybe"`
  expect refusal(with_filming("2027-03-04,\"1")) == "filmed.csv, line 4: a quote isn't closed"
}

test "a misspelled column can't turn a reshoot into new work" {
  expect refusal(Files { ..valid(), filmed: "date,scene,pages,re-shoot\n" })
    == `filmed.csv, line 1: there's no "reshoot" column`
}

test "each cost goes to its scene or rental, and each invoice to its order" {
  production = read(valid()).production
  settled = Invoice { date: march(2), amount: 120 }
  expect production.rentals.map(rental => rental.payers) == [[0, 1], [0, 1]]
  expect production.rentals[0].costs
    == Ledger { orders: [Order { date: march(1), amount: 300, invoices: [settled] }] }
  expect production.scenes[0].costs
    == Ledger { orders: [Order { date: march(1), amount: 90, closed: march(4) }] }
  expect production.scenes[1].costs == Ledger { invoices: [Invoice { date: march(3), amount: -5 }] }
}

test "mistakes in the rentals" {
  expect refusal(with_rental("2A,5,1")) == `rentals.csv, line 4: the name "2A" is already used`
  expect refusal(with_rental("Boat,5,")) == `rentals.csv, line 4: "scenes" can't be blank`
  expect refusal(with_rental("Boat,5,1;Van")) == `rentals.csv, line 4: there's no scene "Van"`
  expect refusal(with_rental("Boat,5,\"1, 1\"")) == "rentals.csv, line 4: scene 1 is listed twice"
}

// Returns files with scenes 1, 2 and `name`, and one rental that serves those `listed`.
fn with_third_scene(name: Str, listed: Str) -> Files {
  books_of(
    scenes: "1,1,0\n2,1,0\n\"{name}\",1,0",
    schedule: "2027-03-01,1\n2027-03-01,2\n2027-03-01,\"{name}\"",
    rentals: "Van,400,\"{listed}\"",
  )
}

test "a rental can list a scene that has a comma in its name" {
  name = each("1,2", "23, 24")
  expect read(with_third_scene(name, name)).production.rentals[0].payers == [2]
}

test "a scene's name is refused if a rental's list would take it for other scenes" {
  name = each("All", "1;2")
  expect refusal(with_third_scene(name, name))
    == `scenes.csv, line 4: a scene can't be called "all", or have ";" in its name`
}

test "a rental serves just the scenes that it lists, whatever they're called" {
  pieces = ["", "1", "2", ",", ";", " ", "all", "-"]
  name = "{each(pieces)}{each(pieces)}{each(pieces)}"
  if refusal(with_third_scene(name, "1")) != "accepted" { return }
  expect read(with_third_scene(name, name)).production.rentals[0].payers == [2]
  expect read(with_third_scene(name, "{name}; 1")).production.rentals[0].payers == [0, 2]
}

test "mistakes in the orders" {
  expect refusal(with_order("p2,2027-03-01,1,5,")) == "orders.csv, line 4: order p2 is listed twice"
  expect refusal(with_order("P3,2027-03-01,Boat,5,"))
    == `orders.csv, line 4: there's no scene or rental "Boat"`
  expect refusal(with_order("P3,2027-03-02,1,5,2027-03-01"))
    == "orders.csv, line 4: order P3 is closed before its date"
}

test "an invoice that could count twice, or nowhere, is refused" {
  expect refusal(with_invoice("7,ACE,2027-03-09,,1,120"))
    == "invoices.csv, line 4: invoice 7 is listed twice"
  expect refusal(with_invoice("8,Ace,2027-03-09,P9,1,5"))
    == `invoices.csv, line 4: there's no order "P9"`
  expect refusal(with_invoice("8,Ace,2027-03-09,P1,1,5"))
    == `invoices.csv, line 4: order P1 isn't for "1"`
  expect refusal(with_invoice("8,Ace,2027-03-09,,,5"))
    == `invoices.csv, line 4: "for" can't be blank`
  expect refusal(with_invoice("8,Ace,2027-03-09,P1,Crane,5")) == "accepted"
  expect refusal(Files { ..valid(), invoices: "invoice,date,po,for,amount\n" })
    == `invoices.csv, line 1: there's no "order" column`
}

// Returns the valid files, with one of them changed.
fn with_changed(file: Str, change: fn(Str) -> Text) -> Files {
  var files = valid()
  match file {
    "scenes.csv" => files.scenes = change(files.scenes.replace(`"1,000"`, "1000"))
    "schedule.csv" => files.schedule = change(files.schedule)
    "filmed.csv" => files.filmed = change(files.filmed)
    "rentals.csv" => files.rentals = change(files.rentals)
    "orders.csv" => files.orders = change(files.orders)
    else => files.invoices = change(files.invoices)
  }

  files
}

// Returns `text` with the cells of one line changed. Lines count from 1, as in a refusal.
fn change_cells(text: Str, line: Int, change: fn(edit List<Text>)) -> Text {
  var rows = text.lines().map(row => row.split(',').map(cell => "{cell}"))
  change(edit rows[line - 1])
  rows.map(cells => cells.join(",")).join("\n")
}

// Each file, with the positions of the columns that can't hold just any text.
const checked_columns: List<(Text, List<Int>)> = [
  ("scenes.csv", [2, 3]),
  ("schedule.csv", [0, 1, 2]),
  ("filmed.csv", [0, 1, 2, 3]),
  ("rentals.csv", [1, 2]),
  ("orders.csv", [1, 2, 3, 4]),
  ("invoices.csv", [2, 3, 4, 5]),
]

test "nonsense in any cell is refused by file and line" {
  (file, columns) = each(checked_columns)
  (line, column) = (each(2, 3), each(columns))
  files =
    with_changed(file, text => change_cells(text, line, (edit cells) => cells[column] = "n/a"))
  expect refusal(files).starts_with("{file}, line {line}: ") and refusal(files).contains("n/a")
}

test "a row with a cell too many or too few is refused, as when 1,250 isn't quoted" {
  (file, line, is_long) = (each(checked_columns).0, each(2, 3), each(true, false))
  files = with_changed(file, text => change_cells(text, line, (edit cells) => {
    if is_long { cells.push("250") } else { cells.truncate(cells.size - 1) }
  }))

  expect refusal(files)
    == "{file}, line {line}: a row has a different number of cells than the header"
}

test "a row that's nearly blank is refused, and blank ones hide nothing after them" {
  expect refusal(with_invoice("\n,,,,,\n,,,,,5"))
    == `invoices.csv, line 6: "invoice" can't be blank`
  expect refusal(with_filming(",,,\n2027-03-04,,,")) == `filmed.csv, line 5: "scene" can't be blank`
}

test "a heading row that can't be understood is refused" {
  expect refusal(Files { ..valid(), orders: "order,date,for,amount,{each("amount", " Amount")}\n" })
    == "orders.csv, line 1: two columns have the same name"
}

test "two ditto marks in any column of any file are refused, at the first one's line" {
  (file, column) = (each(checked_columns).0, each(0..8))
  lines = each((1, 2), (1, 3), (2, 3))
  ending = each("\n", "\r\n")
  files = with_changed(file, text => {
    var marked = add_columns(text, ["notes", ""])
    for line in [lines.0, lines.1] {
      marked = change_cells(marked, line, (edit cells) => cells[column % cells.size] = "\"")
    }

    marked.replace("\n", ending)
  })

  expect refusal(files).starts_with("{file}, line {lines.0}: a cell has a line break and ")
}

test "a cell is refused just when it has both a line break and a whole row's commas" {
  (file, line) = (each(checked_columns).0, each(1, 2, 3))
  (gap, spare) = (each(" ", "\n", "\r\n", "\r"), each(-1, 0, 1))
  files = with_changed(
    file,
    text => change_cells(add_columns(text, ["notes"]), line, (edit cells) => {
      cells[0] = "\"{",".repeat(cells.size - 1 + spare)}{gap}\""
    }),
  )

  if gap != " " and spare >= 0 {
    expect refusal(files).starts_with("{file}, line {line}: a cell has a line break and ")
  } else {
    expect read(files).production == read(valid()).production
  }
}

test "columns that aren't used change nothing, whatever they're called" {
  file = each(checked_columns).0
  headings = [each("", "notes", " Notes", "code"), each("", "notes", " Notes", "code")]
  expect read(with_changed(file, text => add_columns(text, headings))).production
    == read(valid()).production
}

test "blanking any heading is refused or reported, if its column has anything in it" {
  (file, column) = (each(checked_columns).0, each(0..6))
  var position = 0
  files = with_changed(file, text => change_cells(text, 1, (edit cells) => {
    position = column % cells.size + 1
    cells[position - 1] = ""
  }))

  reading = read(files) catch mistake {
    expect mistake.file == file
    return
  }

  expect reading.ignored.map(each => each.text()) == ["{file}: ignored columns: column {position}"]
}

test "a column that's used can't be there twice, even if it's optional" {
  file = each(checked_columns).0
  column = each(0..6)  // The widest file has six, and a narrower one goes round again.
  files = with_changed(file, text => {
    headings = text.lines()[0].split(',').list()
    add_columns(text, [headings[column % headings.size]])
  })

  expect refusal(files) == "{file}, line 1: two columns have the same name"
}

// Returns the valid files, with days on the crane and none on the van, and these further rows.
fn with_days(rentals: Str = "", invoices: Str = "") -> Files {
  books_of(
    valid_scenes,
    valid_schedule,
    valid_filmed,
    rentals: "Crane,300,2a; 1,3\nVan,70,ALL,\n{rentals}",
    orders: "{valid_orders}P3,2027-03-01,Van,70,\n",
    invoices: invoices,
    columns: [:title, :slot_pages, :rental_days, :closed, :invoice_days],
  )
}

test "a rental and its invoices may give days" {
  invoices = """
    A,2027-03-02,,Crane,200, 2
    B,2027-03-02,,Crane,(100),1
    C,2027-03-02,P1,,50,0
    D,2027-03-02,P1,,50,
    """

  reading = read(with_days(invoices: invoices))
  crane = reading.production.rentals[0]
  expect reading.ignored.is_empty()
  expect reading.production.rentals.map(rental => rental.days) == [some(3), none]
  expect crane.costs.invoices.map(invoice => invoice.days) == [some(2), some(1)]
  expect crane.costs.orders[0].invoices.map(invoice => invoice.days) == [some(0), none]
}

const not_whole_numbers = ["-1", "(1)", "1.5", "2.0", "+2", "1,000", "two", "9223372036854775808"]

test "a rental's days are a whole number from 1" {
  days = each(not_whole_numbers[..] + ["0"])
  expect refusal(with_days(rentals: "Boat,5,1,\"{days}\""))
    == "rentals.csv, line 4: \"days\" should be a whole number, 1 or more, not \"{days}\""
}

test "an invoice's days are a whole number from 0, even on a credit note" {
  (amount, days) = (each(5, -5), each(not_whole_numbers))
  expect refusal(with_days(invoices: "A,2027-03-02,{each("P1,", ",Crane")},{amount},\"{days}\""))
    == "invoices.csv, line 2: \"days\" should be a whole number, 0 or more, not \"{days}\""
}

test "days are refused on an invoice that isn't for a rental with days" {
  row = "A,2027-03-02,{each(",1", "P2,", ",Van", "P3,")},5,"
  expect refusal(with_days(invoices: row)) == "accepted"
  expect refusal(with_days(invoices: "{row}{each(0, 1)}"))
    == `invoices.csv, line 2: "days" has to be blank, unless the invoice is for a rental with days`
}

test "days that can't be added up are refused" {
  invoices = "A,2027-03-02,,Crane,5,{Int.max_value()}\nB,2027-03-02,,Crane,5,1"
  expect refusal(with_days(invoices: invoices))
    == "invoices.csv, line 3: the days add up to more than can be counted"
}

test "a rental is refused if its days used are worth more than can be counted" {
  // Scene 1 is filmed on one day and reshot on another.
  budget = each("40000000000000000", "90000000000000000")
  expect refusal(with_days(rentals: "Boat,{budget},1,2")) == "accepted"

  var thrice = with_days(rentals: "Boat,{budget},1,1")
  thrice.filmed += "2027-03-04,1,1,yes\n"
  expect refusal(thrice) == "rentals.csv, line 4: the amounts add up to more than can be counted"
}

// Returns the valid files, with this in scene 2A's `omitted` cell, and these further rows.
fn with_omitted(cell: Str, schedule: Str = "", rentals: Str = "") -> Files {
  books_of(
    scenes: "1,Harbor,1 4/8,1000,\n2A,Storm,2,500.25,{cell}\n",
    schedule: valid_schedule + schedule,
    filmed: valid_filmed,
    rentals: valid_rentals + rentals,
    orders: valid_orders,
    invoices: valid_invoices,
    columns: [:title, :omitted, :slot_pages, :closed, :vendor],
  )
}

test "`omitted` takes the values that `reshoot` does, and a no changes nothing" {
  expect read(with_omitted(each("yes", " Y", "TRUE"))).production.scenes[1].is_omitted
  expect read(with_omitted(each("", "No", "n", "false"))) == read(valid())
}

test "an omitted scene's rows in the schedule needn't add up, but have to be understood" {
  var reading = read(with_omitted("yes", "2027-03-09,2A,{each("", "1/8", "99")}"))
  whole = read(with_omitted("yes", "2027-03-09,2A,1"))
  expect report.of(reading.production, march(9)) == report.of(whole.production, march(9))

  // The row's own length is all that differs.
  reading.production.scenes[1].listed_schedule[2].pages = 8
  expect reading == whole

  expect refusal(with_omitted("yes", "n/a,2A,1"))
    == `schedule.csv, line 5: "date" should be a date such as 2027-03-01, not "n/a"`
  expect refusal(with_omitted("yes", "2027-03-09,2A,n/a"))
    == `schedule.csv, line 5: "pages" should be a length in eighths such as 2 3/8, not "n/a"`
}

test "a rental can't list even an omitted scene twice" {
  expect refusal(with_omitted("yes", rentals: "Boat,5,2A; 1; 2a"))
    == "rentals.csv, line 4: scene 2a is listed twice"
}
