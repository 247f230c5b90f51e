// Columns that aren't used, and rows that a stray quote would swallow.
import server/scenarios { CommandResult, run_command, write_file }
import /src/books
import /src/main { Format, change_file, expect_refusal, harbor_film, scenes_table, with_books }
import /src/samples { Column, Fill, add_columns, add_filled_columns, books_of }
import ./closing { half_shot }

test "a misnamed column is reported as ignored" with scenarios {
  var film = half_shot(closed: "")
  film.orders =
    "order,date,for,amount,Date closed,notes,Notes,\nPO-1,2027-03-01,2,5000.00,2027-03-02,crane,,\n"
  stdout = scenes_table([
    "1,,4000.00,4000.00,4000.00,4000.00,0.00,0.00",
    "2,,4000.00,4000.00,4000.00,5000.00,0.00,1000.00",
    "3,,4000.00,0.00,0.00,0.00,0.00,0.00",
    "4,,4000.00,0.00,0.00,0.00,0.00,0.00",
  ])

  stderr = "shootcost: orders.csv: ignored columns: \"Date closed\", \"notes\"\n"
  with_books(film, () => {
    expect run_command("film --format scenes") == CommandResult { stdout, stderr }
  })
}

// In the order of README.md.
const file_names: List<Text> = [
  "scenes.csv", "schedule.csv", "filmed.csv", "rentals.csv", "orders.csv", "invoices.csv",
]

// Headings that no file uses. Those of one `group` match each other.
table Extra   | written: Str       | shown: Str         | group: Int {
  empty       | ""                 | ""                 | 0
  spaces      | " \u{a0}"          | ""                 | 0
  notes       | "notes"            | "notes"            | 1
  loud_notes  | "\u{a0}NOTES "     | "NOTES"            | 1
  date_closed | " Date closed"     | "Date closed"      | 2
  cafe        | "Caf\u{e9}, bar"   | "Caf\u{e9}, bar"   | 3
  split_cafe  | "cafe\u{301}, bar" | "cafe\u{301}, bar" | 3
}

type Extras = List<(Extra, Fill)> where it.size <= 5

test "each column that isn't used is named once, and changes nothing else" (
  extras: [Extras; 6],
  format: Format,
) with scenarios {
  with_books(harbor_film(), () => {
    var wanted = run_command("film --format {format.name}")
    expect wanted.exit_code == 0 and wanted.stderr == ""
    for at, file in file_names {
      columns = extras[at].map(((extra, fill)) => ("\"{extra.written}\"", fill))
      change_file(file, text => add_filled_columns(text, columns))

      var groups = Set.of([0]), names = List<Text>()
      for index, (extra, fill) in extras[at] {
        if groups.add(extra.group) { names.push("\"{extra.shown}\"") }
        if extra.group == 0 and fill is :all | :first | :last { names.push("column {index + 1}") }
      }

      if not names.is_empty() {
        wanted.stderr += "shootcost: {file}: ignored columns: {names.join(", ")}\n"
      }
    }

    expect run_command("film --format {format.name}") == wanted
  })
}

test "a column that only another file uses is ignored too" with scenarios {
  with_books(harbor_film(), () => {
    change_file("scenes.csv", text => add_columns(text, ["Vendor"]))
    change_file("invoices.csv", text => add_columns(text, ["Vendor", "closed"]))
    expect run_command("film -o saved").stderr.lines() == [
      `shootcost: scenes.csv: ignored columns: "Vendor"`,
      `shootcost: invoices.csv: ignored columns: "closed"`,
    ]
  })
}

test "a file's ignored columns take one whole line, whatever their headings" with scenarios {
  with_books(harbor_film(), () => {
    many = List.filled_by(200, at => "Cost code {at}")
    headings = many.map(heading => heading[..]) + ["\"Date\nclosed\"", "\u{1b}[31mred"]
    change_file("orders.csv", text => add_columns(text, headings))
    listed = many.map(heading => "\"{heading}\", ").join("")
    expect run_command("film").stderr
      == "shootcost: orders.csv: ignored columns: {listed}\"Date\\x0aclosed\", \"\\x1b[31mred\"\n"
  })
}

test "ignored columns are named even if the output can't be written" with scenarios {
  with_books(harbor_film(), () => {
    change_file("filmed.csv", text => add_columns(text, ["notes"]))
    failed = run_command("film -o nowhere/saved")
    expect failed.exit_code == 3
    expect failed.stderr.starts_with(
      "shootcost: filmed.csv: ignored columns: \"notes\"\nshootcost: the output wasn't written"
    )
  })
}

test "a run that's refused says nothing of ignored columns" with scenarios {
  huge = "invoice,date,order,for,amount\nA,2027-03-01,,1,9{"0".repeat(16)}"
  (arguments, invoices) = each(
    ("film -o film/orders.csv", "invoice,date,order,for,amount"),
    ("film --as-of tomorrow", "invoice,date,order,for,amount"),
    ("film --as-of 9999-12-31", "invoice,date,order,for,amount"),
    ("film", "invoice,date,po,for,amount"),
    ("film", huge[..]),
  )

  with_books(harbor_film(), () => {
    write_file("film/invoices.csv", invoices)
    refusal = run_command(arguments)
    change_file("scenes.csv", text => add_columns(text, ["notes"]))
    expect refusal.exit_code != 0 and run_command(arguments) == refusal
  })
}

// One scene of $3,000, which is filmed.
fn one_scene(invoices: Str = "", columns: [Column] = []) -> books.Files {
  books_of(
    scenes: "1,8/8,3000.00",
    schedule: "2026-10-05,1,8/8",
    filmed: "2026-10-05,1,8/8,",
    invoices: invoices,
    columns: columns + [:slot_pages],
  )
}

test "two ditto marks can't swallow an invoice" with scenarios {
  invoices = """
    I1,Payroll,2026-10-05,,1,1000.00
    I2,",2026-10-05,,1,1200.00
    I3,",2026-10-05,,1,900.00
    """

  expect_refusal(
    one_scene(invoices, columns: [:vendor]),
    `invoices.csv, line 3: a cell has a line break and a whole row's commas, so look for a stray "`,
  )
}

test "a column with no heading is named by its position, if anything is in it" with scenarios {
  var film = one_scene()
  film.invoices = """
    invoice,date,order,for,amount,notes,,
    I1,2026-10-05,,1,1000.00,"Cast, crew
    and extras",,
    I2,2026-10-05,,1,1200.00,,paid,
    I3,2026-10-05,,1,900.00,,,
    """

  stdout = scenes_table(["1,,3000.00,3000.00,3000.00,3100.00,0.00,100.00"])
  stderr = "shootcost: invoices.csv: ignored columns: \"notes\", column 7\n"
  with_books(film, () => {
    expect run_command("film --format scenes") == CommandResult { stdout, stderr }
  })
}
