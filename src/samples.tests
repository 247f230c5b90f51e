// Helpers that the tests share.
import time { Date }
import ./books { Files }
import ./production { Production }

// Returns a day of March 2027, whose 1st is a Monday. Other numbers run into the nearby months.
pub fn march(day: Int) -> Date {
  Date { year: 2027, month: 3, day: 1 }.plus_days(day - 1) else panic("the tests stay near 2027")
}

// The columns that a file may leave out.
pub table Column | heading: Str {
  title          | "title"
  omitted        | "omitted"
  slot_pages     | "pages"
  rental_days    | "days"
  closed         | "closed"
  vendor         | "vendor"
  invoice_days   | "days"
}

fn Column.if_among(self, columns: [Column]) -> Text {
  if columns.has(self) { ",{@heading}" } else { "" }
}

// Each text has rows of the file of that name, whose cells are in the order of README.md. The files
// have the columns that they need, and the optional `columns`.
pub fn books_of(
  scenes: Str = "",
  schedule: Str = "",
  filmed: Str = "",
  rentals: Str = "",
  orders: Str = "",
  invoices: Str = "",
  columns: [Column] = [],
) -> Files {
  (title, omitted) = (Column.title.if_among(columns), Column.omitted.if_among(columns))
  (vendor, days) = (Column.vendor.if_among(columns), Column.invoice_days.if_among(columns))
  Files {
    scenes: "scene{title},pages,budget{omitted}\n{scenes}",
    schedule: "date,scene{Column.slot_pages.if_among(columns)}\n{schedule}",
    filmed: "date,scene,pages,reshoot\n{filmed}",
    rentals: "rental,budget,scenes{Column.rental_days.if_among(columns)}\n{rentals}",
    orders: "order,date,for,amount{Column.closed.if_among(columns)}\n{orders}",
    invoices: "invoice{vendor},date,order,for,amount{days}\n{invoices}",
  }
}

// Which of an added column's cells are filled.
pub type Fill = all | first | last | nothing | spaces

// Returns a file's text with these columns in front. Each heading is written just as it's given.
pub fn add_filled_columns(text: Str, columns: [(Text, Fill)]) -> Text {
  var rows = List<Text>()
  for at, row in text.lines() {
    cells = columns.map(((heading, fill)) => match fill {
      _ if at == 0 => "{heading},"
      :all => "9,"
      :first if at == 1 => "9,"
      :last if at == text.lines().size - 1 => "9,"
      :spaces => " \u{a0},"
      else => ","
    })

    rows.push(cells.join("") + row)
  }

  rows.join("\n")
}

pub fn add_columns(text: Str, headings: [Str]) -> Text {
  add_filled_columns(text, headings.map(heading => ("{heading}", Fill.all)))
}

// Four one-page scenes with budgets of 1,000, 5,000, 1,000 and 1,000, due on the 1st to the 4th.
// Each argument has rows of the file of that name.
pub fn short_film(filmed: Str, invoices: Str, orders: Str = "", rentals: Str = "") -> Production {
  scenes = "1,Pier,1,1000\n2,Storm,1,5000\n3,Inn,1,1000\n4,Lane,1,1000"
  schedule = "2027-03-01,1\n2027-03-02,2\n2027-03-03,3\n2027-03-04,4"
  files = books_of(scenes, schedule, filmed, rentals, orders, invoices, columns: [:title])
  books.read(files).production catch mistake { panic("{mistake.text()}") }
}

// On the 2nd, the inn was filmed in place of the storm, which has a deposit. The pier ran over.
pub fn postponed_storm() -> Production {
  short_film(
    "2027-03-01,1,1,\n2027-03-02,3,1,\n2027-03-02,1,1/8,yes",
    "A,2027-03-01,,1,1300\nB,2027-03-02,,3,1000\nC,2027-03-01,,2,500",
  )
}
