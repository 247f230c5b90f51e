// Reads the rows and cells of one CSV file, and says where a mistake is.
import csv
import time { Date }
import unicode
import ./money { Allowance, Money }
import ./pages { Eighths }

pub data Mistake { file: Text, line: Int, message: Text }

Mistake is Shown {
  fn text(self) -> Text { "{@file}, line {@line}: {@message}" }
}

// A spreadsheet that isn't saved as UTF-8 may differ in just one accent, so this names its line.
pub fn decode(file: Str, contents: [u8]) -> Text {
  if contents.utf8() is some(text) { return text }
  at = contents.split('\n').list().find_where(line => line.utf8() is none)
    else panic("no character spans two lines")
  fail Mistake { file, line: at + 1, message: "it isn't UTF-8 text" }
}

pub type Sheet {
  pub readonly file: Text,
  reader: csv.Reader,
  headings: List<Text>,
  ignored_as: List<Text?>,  // What to call each column, if it's to be reported as ignored.
}

// The sheet has to have each of `columns` once, in any order or case, and may have each of
// `optional` once. Any others are ignored, so they may share a heading.
pub fn Sheet.open(file: Str, text: Str, columns: [Str], optional: [Str] = []) -> Sheet {
  var reader = csv.reader(text, ',')
  _ = reader.next() catch e { fail not_csv(file, e) }
  headings = reader.row.map(cell => unicode.name_key(cell))
  ignored_as = other_headings(reader.row, columns + optional)
  sheet = Sheet { file, reader, headings, ignored_as }
  sheet.refuse_joined_rows()
  for column in columns {
    if sheet.count(column) == 0 { fail sheet.mistake("there's no \"{column}\" column") }
  }

  if (columns + optional).any(column => sheet.count(column) > 1) {
    fail sheet.mistake("two columns have the same name")
  }

  sheet
}

// Returns each heading in quotes, or none if it's blank, a repeat or one of `used`.
fn other_headings(row: [Text], used: [Str]) -> List<Text?> {
  var seen = Set.of(used.map(column => "{column}"))
  row.map(cell => {
    heading = unicode.trim(cell)
    is_new = not heading.is_empty() and seen.add(unicode.name_key(heading))
    if is_new { some("\"{heading}\"") } else { none }
  })
}

// A column with no heading is ignored too, but that only matters once something is in it.
fn Sheet.note_unheaded_cells(edit self) {
  for at, heading in @headings {
    is_lost = heading.is_empty() and not unicode.trim(@reader.row[at]).is_empty()
    if is_lost and @ignored_as[at] is none { @ignored_as[at] = "column {at + 1}" }
  }
}

// Names the columns that aren't used, in order. Ask once every row has been read.
pub fn Sheet.ignored(self) -> List<Text> { @ignored_as.filter_map(name => name) }

fn Sheet.count(self, column: Str) -> Size { @headings.count(heading => heading == column) }

// Two ditto marks in a column quote all that's between them. That's valid CSV, but loses a row.
fn Sheet.refuse_joined_rows(self) {
  for cell in @reader.row {
    if (cell.has('\n') or cell.has('\r')) and cell.count(",") >= @headings.size - 1 {
      fail @mistake(`a cell has a line break and a whole row's commas, so look for a stray "`)
    }
  }
}

fn not_csv(file: Str, error: csv.ParseError) -> Mistake {
  Mistake { file, line: error.line, message: "{error.kind.message()}" }
}

// Moves to the next row that isn't blank, and returns false if there's none.
pub fn Sheet.next(edit self) -> Bool {
  loop {
    has_row = @reader.next() catch e { fail not_csv(@file, e) }
    if not has_row { return false }
    @refuse_joined_rows()
    if @reader.row.size != @headings.size {
      fail @mistake("a row has a different number of cells than the header")
    }

    @note_unheaded_cells()
    if @reader.row.any(cell => not cell.is_blank()) { return true }
  }
}

pub fn Sheet.line(self) -> Int { @reader.line }

pub fn Sheet.mistake(self, message: Str) -> Mistake {
  Mistake { file: @file, line: @line(), message }
}

// An optional column that the sheet doesn't have reads as blank.
pub fn Sheet.cell(self, column: Str) -> Str {
  at = @headings.find_where(heading => heading == column) else return ""
  unicode.trim(@reader.row[at])
}

pub fn Sheet.is_blank(self, column: Str) -> Bool { @cell(column).is_empty() }

fn Sheet.wrong(self, column: Str, wanted: Str) -> Mistake {
  @mistake("\"{column}\" should be {wanted}, not \"{@cell(column)}\"")
}

pub fn Sheet.name(self, column: Str) -> Text {
  if @is_blank(column) { fail @mistake("\"{column}\" can't be blank") }
  @cell(column)
}

pub fn Sheet.date(self, column: Str) -> Date {
  Date.parse(@cell(column)) else fail @wrong(column, "a date such as 2027-03-01")
}

pub fn Sheet.amount(self, column: Str) -> Money {
  money.read(@cell(column)) else fail @wrong(column, "an amount such as 1250.50")
}

pub fn Sheet.allowance(self, column: Str) -> Allowance {
  Allowance.of(@amount(column)) else fail @wrong(column, "0 or more")
}

pub fn Sheet.pages(self, column: Str) -> Eighths {
  pages.read(@cell(column)) else fail @wrong(column, "a length in eighths such as 2 3/8")
}

// Returns none if the cell is blank.
pub fn Sheet.whole_number(self, column: Str, least: Int) -> Int? {
  if @is_blank(column) { return none }
  if @cell(column).to_u64() is some(digits) and Int.of(digits) is some(number) and number >= least {
    return number
  }

  fail @wrong(column, "a whole number, {least} or more")
}

pub fn Sheet.is_yes(self, column: Str) -> Bool {
  match @cell(column).lower_ascii() {
    "yes" | "y" | "true" => true
    "no" | "n" | "false" | "" => false
    else => fail @wrong(column, "yes, no or blank")
  }
}
