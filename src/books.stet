// Builds a production from the accountant's files, and checks that they agree with each other.
import unicode { name_key }
import ./money { Allowance, Money }
import ./pages { Eighths }
import ./production { Production }
import ./scene { Filming, Scene, Slot }
import ./sheet { Mistake, Sheet }

// The text of each file.
pub data Files { scenes: Text, schedule: Text, filmed: Text }

pub fn read(files: Files) -> Production {
  var books = Books {}
  books.read_scenes(files.scenes)
  books.read_schedule(files.schedule)
  books.read_filmed(files.filmed)
  books.production
}

type Books {
  production: Production = Production { scenes: [] },
  scene_positions: Map<Text, Size> = Map(),
  scene_lines: List<Int> = [],
  // Every later sum is of some of the numbers that were read. So if these totals fit, they all do.
  money_read: Money = 0,
  eighths_read: Int = 0,
}

fn Books.read_scenes(edit self, text: Str) {
  var sheet = Sheet.open("scenes.csv", text, ["scene", "pages", "budget"])
  while sheet.next() {
    name = sheet.name("scene")
    if @scene_positions.has(name_key(name)) { fail sheet.mistake("\"{name}\" is listed twice") }
    scene = Scene {
      name,
      title: sheet.cell("title"),
      pages: @read_pages(sheet),
      budget: @read_allowance(sheet, "budget"),
    }

    @scene_positions[name_key(name)] = @production.scenes.size
    @scene_lines.push(sheet.line())
    @production.scenes.push(scene)
  }

  if @production.scenes.is_empty() { fail sheet.mistake("there are no scenes") }
}

fn Books.read_schedule(edit self, text: Str) {
  var sheet = Sheet.open("schedule.csv", text, ["date", "scene"])
  var unscheduled = @production.scenes.map(scene => Int(scene.pages))
  while sheet.next() {
    at = @find_scene(sheet, sheet.name("scene"))
    length = if sheet.is_blank("pages") {
      @production.scenes[at].pages
    } else {
      sheet.pages("pages")
    }

    edit scene = @production.scenes[at]
    if length > unscheduled[at] {
      fail sheet.mistake(
        "scene {scene.name} has only {pages.show(unscheduled[at])} pages left to schedule"
      )
    }

    unscheduled[at] -= length
    scene.schedule.push(Slot { date: sheet.date("date"), pages: length })
  }

  if unscheduled.find_where(left => left > 0) is some(at) {
    name = @production.scenes[at].name
    message = "scene {name} has {pages.show(unscheduled[at])} pages that aren't in schedule.csv"
    fail Mistake { file: "scenes.csv", line: @scene_lines[at], message }
  }
}

fn Books.read_filmed(edit self, text: Str) {
  var sheet = Sheet.open("filmed.csv", text, ["date", "scene", "pages", "reshoot"])
  while sheet.next() {
    at = @find_scene(sheet, sheet.name("scene"))
    filming = Filming {
      date: sheet.date("date"),
      pages: @read_pages(sheet),
      is_reshoot: sheet.is_yes("reshoot"),
    }

    @production.scenes[at].filming.push(filming)
  }
}

fn Books.find_scene(self, sheet: Sheet, name: Str) -> Size {
  @scene_positions.get(name_key(name)) else fail sheet.mistake("there's no scene \"{name}\"")
}

fn Books.read_pages(edit self, sheet: Sheet) -> Eighths {
  length = sheet.pages("pages")
  @eighths_read = @eighths_read.checked_add(length)
    else fail sheet.mistake("the pages add up to more than can be counted")
  length
}

fn Books.read_allowance(edit self, sheet: Sheet, column: Str) -> Allowance {
  amount = sheet.allowance(column)
  @count_money(sheet, amount)
  amount
}

fn Books.count_money(edit self, sheet: Sheet, amount: Money) {
  @money_read = @money_read.checked_add(amount.abs())
    else fail sheet.mistake("the amounts add up to more than can be counted")
}
