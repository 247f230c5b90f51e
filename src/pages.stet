// Lengths of script, which a production counts in eighths of a page.

pub type Eighths = Int where it >= 1

type Thousandths = Decimal(3)

// Reads a length such as 2, 3/8, 2 3/8, 1 1/2 or 2.375. It has to come to whole eighths.
pub fn read(text: Str) -> Eighths? {
  (before, after) = text.cut(' ')
  if after is some(fraction) {
    whole = try (try read_count(before)).checked_mul(8)
    return Eighths.of(try whole.checked_add(try read_fraction(fraction.trim())))
  }

  if text.has('/') { return read_fraction(text) }
  thousandths = (try Thousandths.read(text)).units
  if thousandths % 125 == 0 { Eighths.of(thousandths / 125) } else { none }
}

fn read_fraction(text: Str) -> Eighths? {
  (top, some(bottom)) = text.cut('/') else return none
  eighths = try (try read_count(top)).checked_mul(8)
  parts = try read_count(bottom)
  if parts > 0 and eighths % parts == 0 { Eighths.of(eighths / parts) } else { none }
}

fn read_count(text: Str) -> Int? { Int.of(try text.to_u64()) }

// Writes a number of eighths as a call sheet does, such as 2 3/8.
pub fn show(eighths: Int) -> Text {
  require eighths >= 0

  (whole, rest) = (eighths / 8, eighths % 8)
  if rest == 0 { "{whole}" } else if whole == 0 { "{rest}/8" } else { "{whole} {rest}/8" }
}
