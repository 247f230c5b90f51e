// Amounts of money, exact to the cent.

pub type Money = Decimal(2)

// A budget or a purchase order. Only an invoice can be negative, as a credit note.
pub type Allowance = Money where it >= 0

// Reads an amount as a spreadsheet writes it: 1250, 1,250.50, -80 or (80.00).
pub fn read(text: Str) -> Money? {
  if text.strip_prefix("-") is some(rest) { return -(try read_unsigned(rest)) }
  if text.strip_prefix("(") is some(rest) {
    return -(try read_unsigned(try rest.strip_suffix(")")))
  }

  read_unsigned(text)
}

// Commas have to mark thousands, so that 12,50 is refused and isn't taken for 1250. A point
// mustn't seem to, or 25.000 would be taken for 25.
fn read_unsigned(text: Str) -> Money? {
  (whole, fraction) = text.cut('.')
  groups = whole.split(',').list()
  if not groups.all(group => is_digits(group)) or not is_digits(fraction else "0") { return none }
  if fraction is some(digits) and digits.size == 3 { return none }
  if groups.size > 1 {
    if groups[0].size > 3 or groups[0].starts_with("0") { return none }
    if groups[1..].any(group => group.size != 3) { return none }
  }

  Money.read(text.replace(",", ""))
}

fn is_digits(text: Str) -> Bool {
  not text.is_empty() and text.bytes.all(byte => byte.is_digit())
}

// Writes an amount for people, such as $1,250 or $1,250.50. It's never rounded.
pub fn show(amount: Money, currency: Str) -> Text {
  show_with_cents(amount, currency).trim_suffix(".00")
}

// In a column, every amount needs its cents, so that the digits line up.
pub fn show_with_cents(amount: Money, currency: Str) -> Text {
  sign = if amount < 0 { "−" } else { "" }
  "{sign}{currency}{amount.abs().text().with_commas()}"
}
