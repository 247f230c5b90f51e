// Builds a production from the accountant's files, and checks that they agree with each other.
import time { Date }
import unicode { name_key }
import ./day_rate { PaidDays }
import ./ledger { BilledDays, Invoice, Ledger, Order }
import ./money { Allowance, Money }
import ./pages { Eighths }
import ./production { Production }
import ./rental { Rental }
import ./scene { Filming, Scene, Slot }
import ./sheet { Mistake, Sheet }

// The text of each file.
pub data Files {
  scenes: Text,
  schedule: Text,
  filmed: Text,
  rentals: Text,
  orders: Text,
  invoices: Text,
}

// What the files came to, and what was passed over in them, in the order of `Files`.
pub data Reading { production: Production, ignored: List<IgnoredColumns> }

pub data IgnoredColumns { file: Text, columns: List<Text> }

IgnoredColumns is Shown {
  fn text(self) -> Text { "{@file}: ignored columns: {@columns.join(", ")}" }
}

pub fn read(files: Files) -> Reading {
  var books = Books {}
  books.read_scenes(files.scenes)
  books.read_schedule(files.schedule)
  books.read_filmed(files.filmed)
  books.read_rentals(files.rentals)
  books.read_orders(files.orders)
  books.read_invoices(files.invoices)
  Reading { production: books.production, ignored: books.ignored }
}

const last_date = Date { year: 9999, month: 12, day: 31 }
const too_much_money = "the amounts add up to more than can be counted"

// What a cost is charged to, by its position in the production.
type Account = scene(Size) | rental(Size)

type Books {
  production: Production = Production { scenes: [] },
  accounts: Map<Text, Account> = Map(),
  orders: Map<Text, (Account, Size)> = Map(),  // Each order's position in its account's ledger.
  scene_lines: List<Int> = [],
  ignored: List<IgnoredColumns> = [],
  // Every later sum is of some of the numbers that were read, and of the worth of a rental's extra
  // days. So if these totals fit, they all do.
  money_read: Money = 0,
  eighths_read: Int = 0,
  days_read: Int = 0,
}

// Call this once all the sheet's rows are read, since any may fill a column with no heading.
fn Books.note_ignored_columns(edit self, sheet: Sheet) {
  columns = sheet.ignored()
  if not columns.is_empty() { @ignored.push(IgnoredColumns { file: sheet.file, columns }) }
}

fn Books.read_scenes(edit self, text: Str) {
  var sheet = Sheet.open("scenes.csv", text, ["scene", "pages", "budget"], ["title", "omitted"])
  while sheet.next() {
    name = sheet.name("scene")
    if name_key(name) == "all" or name.has(';') {  // A rental's list would take it for others.
      fail sheet.mistake(`a scene can't be called "all", or have ";" in its name`)
    }

    @add_account(sheet, name, :scene(@production.scenes.size))
    scene = Scene {
      name,
      title: sheet.cell("title"),
      pages: @read_pages(sheet),
      listed_budget: @read_allowance(sheet, "budget"),
      is_omitted: sheet.is_yes("omitted"),
    }

    @scene_lines.push(sheet.line())
    @production.scenes.push(scene)
  }

  @note_ignored_columns(sheet)
  if @production.scenes.is_empty() { fail sheet.mistake("there are no scenes") }
  if @production.scenes.all(scene => scene.is_omitted) {
    fail sheet.mistake("every scene is omitted")
  }
}

fn Books.read_schedule(edit self, text: Str) {
  var sheet = Sheet.open("schedule.csv", text, ["date", "scene"], ["pages"])
  var unscheduled = @production.scenes.map(scene => scene.pages_to_film())
  while sheet.next() {
    at = @find_scene(sheet, sheet.name("scene"))
    length = if sheet.is_blank("pages") {
      @production.scenes[at].pages
    } else {
      sheet.pages("pages")
    }

    // An omitted scene's rows needn't add up, since only their dates are used.
    edit scene = @production.scenes[at]
    if not scene.is_omitted {
      if length > unscheduled[at] {
        fail sheet.mistake(
          "scene {scene.name} has only {pages.show(unscheduled[at])} pages left to schedule"
        )
      }

      unscheduled[at] -= length
    }

    scene.listed_schedule.push(Slot { date: sheet.date("date"), pages: length })
  }

  @note_ignored_columns(sheet)
  if unscheduled.find_where(left => left > 0) is some(at) {
    name = @production.scenes[at].name
    message = "scene {name} has {pages.show(unscheduled[at])} pages that aren't in schedule.csv"
    fail Mistake { file: "scenes.csv", line: @scene_lines[at], message }
  }
}

fn Books.read_filmed(edit self, text: Str) {
  var sheet = Sheet.open("filmed.csv", text, ["date", "scene", "pages", "reshoot"])
  while sheet.next() {
    at = @find_scene(sheet, sheet.name("scene"))
    if @production.scenes[at].is_omitted {
      fail sheet.mistake("scene {@production.scenes[at].name} is omitted, so it can't be filmed")
    }

    filming = Filming {
      date: sheet.date("date"),
      pages: @read_pages(sheet),
      is_reshoot: sheet.is_yes("reshoot"),
    }

    @production.scenes[at].filming.push(filming)
  }

  @note_ignored_columns(sheet)
}

fn Books.read_rentals(edit self, text: Str) {
  var sheet = Sheet.open("rentals.csv", text, ["rental", "budget", "scenes"], ["days"])
  while sheet.next() {
    name = sheet.name("rental")
    @add_account(sheet, name, :rental(@production.rentals.size))
    (budget, listed) = (@read_allowance(sheet, "budget"), @read_served(sheet))
    days = sheet.whole_number("days", least: 1).map(paid => PaidDays(paid))
    rental = Rental.new(name, budget, days, listed, @production.scenes)
    @count_extra_days(sheet, rental)
    @production.rentals.push(rental)
  }

  @note_ignored_columns(sheet)
}

// Days that are used beyond those that a budget pays for cost money that no file gives.
fn Books.count_extra_days(edit self, sheet: Sheet, rental: Rental) {
  paid = rental.days else return
  extra = max(rental.days_used(@production.scenes, last_date) - paid, 0)
  worth = rental.budget().mul_div(extra, paid, :floor) else fail sheet.mistake(too_much_money)
  @count_money(sheet, worth)
}

// Returns the scenes in the order of scenes.csv, so that how they're listed can't move an odd cent.
fn Books.read_served(self, sheet: Sheet) -> List<Size> {
  listed = sheet.name("scenes")
  if name_key(listed) == "all" {
    return List.filled_by(@production.scenes.size, at => Size(at))
  }

  var served = Set<Size>()
  for entry in listed.split(';') {
    // Commas separate scenes too, unless they're part of a name.
    is_one_scene = @accounts.get(name_key(entry)) is some(:scene(_))
    names: List<Str> = if is_one_scene { [entry] } else { entry.split(',').list() }
    for name in names {
      if not served.add(@find_scene(sheet, name.trim())) {
        fail sheet.mistake("scene {name.trim()} is listed twice")
      }
    }
  }

  served.keys().sorted()
}

fn Books.read_orders(edit self, text: Str) {
  var sheet = Sheet.open("orders.csv", text, ["order", "date", "for", "amount"], ["closed"])
  while sheet.next() {
    number = sheet.name("order")
    if @orders.has(name_key(number)) { fail sheet.mistake("order {number} is listed twice") }
    account = @find_account(sheet)
    date = sheet.date("date")
    closed = if sheet.is_blank("closed") { none } else { some(sheet.date("closed")) }
    if closed is some(day) and day < date {
      fail sheet.mistake("order {number} is closed before its date")
    }

    order = Order { date, amount: @read_allowance(sheet, "amount"), closed }
    @orders[name_key(number)] = (account, @ledger(account).orders.size)
    @ledger(account).orders.push(order)
  }

  @note_ignored_columns(sheet)
}

fn Books.read_invoices(edit self, text: Str) {
  columns = ["invoice", "date", "order", "for", "amount"]
  var sheet = Sheet.open("invoices.csv", text, columns, ["vendor", "days"])
  var seen = Set<(Text, Text)>()
  while sheet.next() {
    number = sheet.name("invoice")
    if not seen.add((name_key(sheet.cell("vendor")), name_key(number))) {
      fail sheet.mistake("invoice {number} is listed twice")
    }

    (date, amount) = (sheet.date("date"), sheet.amount("amount"))
    @count_money(sheet, amount)
    if sheet.is_blank("order") {
      account = @find_account(sheet)
      days = @read_billed_days(sheet, account)
      @ledger(account).invoices.push(Invoice { date, amount, days })
    } else {
      (account, at) = @find_order(sheet)
      days = @read_billed_days(sheet, account)
      @ledger(account).orders[at].invoices.push(Invoice { date, amount, days })
    }
  }

  @note_ignored_columns(sheet)
}

fn Books.read_billed_days(edit self, sheet: Sheet, account: Account) -> BilledDays? {
  days = try sheet.whole_number("days", least: 0)
  if not (account is :rental(at) and @production.rentals[at].days is not none) {
    fail sheet.mistake(`"days" has to be blank, unless the invoice is for a rental with days`)
  }

  @days_read = @days_read.checked_add(days)
    else fail sheet.mistake("the days add up to more than can be counted")
  BilledDays(days)
}

fn Books.add_account(edit self, sheet: Sheet, name: Str, account: Account) {
  if @accounts.has(name_key(name)) { fail sheet.mistake("the name \"{name}\" is already used") }
  @accounts[name_key(name)] = account
}

fn Books.find_scene(self, sheet: Sheet, name: Str) -> Size {
  some(:scene(at)) =
    @accounts.get(name_key(name)) else fail sheet.mistake("there's no scene \"{name}\"")
  at
}

fn Books.find_account(self, sheet: Sheet) -> Account {
  name = sheet.name("for")
  @accounts.get(name_key(name)) else fail sheet.mistake("there's no scene or rental \"{name}\"")
}

fn Books.find_order(self, sheet: Sheet) -> (Account, Size) {
  number = sheet.cell("order")
  (account, at) =
    @orders.get(name_key(number)) else fail sheet.mistake("there's no order \"{number}\"")
  if not sheet.is_blank("for") and @find_account(sheet) != account {
    fail sheet.mistake("order {number} isn't for \"{sheet.cell("for")}\"")
  }

  (account, at)
}

fn Books.ledger(self, account: Account) -> edit Ledger {
  match account {
    :scene(at) => @production.scenes[at].costs
    :rental(at) => @production.rentals[at].costs
  }
}

fn Books.read_pages(edit self, sheet: Sheet) -> Eighths {
  length = sheet.pages("pages")
  @eighths_read = @eighths_read.checked_add(length)
    else fail sheet.mistake("the pages add up to more than can be counted")
  length
}

fn Books.read_allowance(edit self, sheet: Sheet, column: Str) -> Allowance {
  amount = sheet.allowance(column)
  @count_money(sheet, amount)
  amount
}

fn Books.count_money(edit self, sheet: Sheet, amount: Money) {
  @money_read = @money_read.checked_add(amount.abs()) else fail sheet.mistake(too_much_money)
}
