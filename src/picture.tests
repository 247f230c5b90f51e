// Reads a finished SVG back as a person would: amounts and days from the labels on its axes, and
// which curve is which from its legend. It calls none of the drawing code.
import ./svg { Spot }

// The chart has an element on each line.
pub data Shape { line: Text }

pub fn Shape.get(self, attribute: Str) -> Str {
  rest = @line.cut_text(" {attribute}=\"").1 else return ""
  rest.cut('"').0
}

fn number(text: Str) -> F64 { text.to_float() else panic("{text} isn't a number") }

pub fn Shape.number(self, attribute: Str) -> F64 { number(@get(attribute)) }
pub fn Shape.is_a(self, tag: Str) -> Bool { @line.starts_with("<{tag} ") }
pub fn Shape.words(self) -> Str { @line.strip_suffix("</text>")?.cut('>').1 else "" }

pub fn Shape.spots(self) -> List<Spot> {
  @get("points").words().map(pair => {
    (x, y) = pair.cut(',')
    Spot { x: number(x), y: number(y else "") }
  })
}

// `first_day` is the day of March at the plot's left edge, and `zero` is the height of $0.
pub data Picture {
  shapes: List<Shape>,
  left: F64,
  first_day: Int,
  days: Int,
  day_width: F64,
  zero: F64,
  cent_height: F64,
  top: F64,
  bottom: F64,
}

// Coordinates are written to a tenth of a pixel, and so are the ticks that the scales come from.
pub fn is_near(a: F64, b: F64) -> Bool { (a - b).abs() <= 0.3 }

fn rounded(value: F64) -> Int { value.round().to_int() else panic("coordinates are finite") }

// Reads a label such as −$2.5k, in cents.
fn amount_of(label: Str) -> F64? {
  if label.strip_prefix("−") is some(rest) { return -(try amount_of(rest)) }
  digits = try label.strip_prefix("$")
  for (letter, cents) in [("k", 1e5), ("M", 1e8), ("B", 1e11)] {
    if digits.strip_suffix(letter) is some(count) { return (try count.to_float()) * cents }
  }

  (try digits.to_float()) * 100.0
}

// Reads a label such as Mon 8 Mar, as a day of March.
fn day_of(label: Str) -> Int? {
  [_, day, month] = label.words().list() else return none
  (try day.to_int()) + match month {
    "Feb" => -28
    "Mar" => 0
    "Apr" => 31
    else => return none
  }
}

pub fn read(chart: Str) -> Picture {
  shapes = chart.lines().map(line => Shape { line })

  // Each label on an axis follows its line.
  var levels = List<(F64, List<Spot>)>(), ticks = List<(Int, F64)>()
  for at in 1..shapes.size {
    (line, label) = (shapes[at - 1], shapes[at].words())
    if line.get("stroke-dasharray") != "none" { continue }
    if amount_of(label) is some(cents) { levels.push((cents, line.spots())) }
    if day_of(label) is some(day) { ticks.push((day, line.spots()[0].x)) }
  }

  (low, high) = (levels[0], levels[levels.size - 1])
  cent_height = (low.1[0].y - high.1[0].y) / (high.0 - low.0)
  (left, width) = (low.1[0].x, low.1[1].x - low.1[0].x)
  (first, last) = (ticks[0], ticks[ticks.size - 1])
  days = if ticks.size == 1 {
    1
  } else {
    rounded(width * F64(last.0 - first.0) / (last.1 - first.1))
  }

  day_width = width / F64(days)
  mark = shapes.first_where(shape => shape.get("stroke-dasharray") == "2 3")
    else panic("today is marked from the plot's top to its bottom")
  picture = Picture {
    shapes,
    left,
    first_day: first.0 - rounded((first.1 - left) / day_width - 0.5),
    days,
    day_width,
    zero: low.1[0].y + low.0 * cent_height,
    cent_height,
    top: mark.spots()[0].y,
    bottom: mark.spots()[1].y,
  }

  expect cent_height > 0.0
  expect levels.all(level => is_near(level.1[0].y, picture.y(rounded(level.0))))
  expect ticks.all(tick => is_near(tick.1, picture.middle_of(tick.0)))
  picture
}

pub fn Picture.last_day(self) -> Int { @first_day + @days - 1 }
pub fn Picture.y(self, cents: Int) -> F64 { @zero - F64(cents) * @cent_height }
pub fn Picture.end_of(self, day: Int) -> F64 { @left + F64(day + 1 - @first_day) * @day_width }
pub fn Picture.middle_of(self, day: Int) -> F64 { @end_of(day) - @day_width / 2.0 }

// Returns whether `spot` stands for this amount at the end of this day.
pub fn Picture.is_at(self, spot: Spot, day: Int, cents: Int) -> Bool {
  is_near(spot.x, @end_of(day)) and is_near(spot.y, @y(cents))
}

pub fn Picture.is_inside(self, spot: Spot) -> Bool {
  @left <= spot.x <= @end_of(@last_day()) + 0.05 and @top <= spot.y <= @bottom
}

pub fn Picture.says(self, words: Str) -> Bool { @shapes.any(shape => shape.words() == words) }

// Returns the position of the one text that begins with `words`.
pub fn Picture.find(self, words: Str) -> Int {
  expect @shapes.count(shape => shape.words().starts_with(words)) == 1
  @shapes.find_where(shape => shape.words().starts_with(words)) else panic("no text says {words}")
}

// Returns the swatch that the legend has before `words`.
pub fn Picture.swatch(self, words: Str) -> Shape { @shapes[@find(words) - 1] }

// Returns the one line with the color and thickness that the legend gives to `words`.
pub fn Picture.curve(self, words: Str) -> List<Spot> {
  swatch = @swatch(words)
  lines = @shapes.filter(shape => {
    shape.get("stroke") == swatch.get("fill")
      and shape.number("stroke-width") == swatch.number("height")
  })

  expect lines.size == 1
  lines[0].spots()
}

// Expects `line` to run from the left edge to the end of `last_day`, through each day's amount.
pub fn Picture.expect_curve(self, line: [Spot], last_day: Int, cents_on: fn(Int) -> Int) {
  var day = @first_day - 1, before = line[0]
  expect @is_at(before, day, cents_on(day))
  for spot in line {
    reached = @first_day - 1 + rounded((spot.x - @left) / @day_width)
    expect reached >= day and @is_inside(spot) and @is_at(spot, reached, cents_on(reached))
    for passed in day + 1..reached {
      y = before.y + (spot.y - before.y) * F64(passed - day) / F64(reached - day)
      expect is_near(y, @y(cents_on(passed)))
    }

    (day, before) = (reached, spot)
  }

  expect day == last_day
}
