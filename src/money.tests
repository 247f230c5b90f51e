expect read("1250") == 1250
expect read("1,250.5") == 1250.50
expect read("-80") == -80
expect read("(1,080.25)") == -1080.25

test "an amount that could be misread is refused" {
  expect read(each("", "-", "12,50", "0,125", "1234,567", "1.005", "1.2E+5", "--5", "(5", "5."))
    is none
}

expect read("92233720368547758.08") is none

expect show(1250, "$") == "$1,250"
expect show(-1250.50, "£") == "−£1,250.50"

test "an amount reads back from how it's shown" (amount: Allowance) {
  expect read(show(amount, "")) == amount
}

type Thousands = Int where 0 <= it <= 2000
type Tens = Int where 0 <= it <= 99

test "however it's punctuated, an amount is read rightly or not at all" (
  high: Thousands,
  low: Tens,
) {
  whole = high * 1000 + low * 10
  (separator, cents) = each((",", ".50"), (".", ",50"), (" ", ",50"), ("'", ".50"), ("", ",50"))
  digits = whole.with_commas().replace(",", separator)
  if read(digits) is some(amount) { expect amount.units == whole * 100 }
  if read(digits + cents) is some(amount) { expect amount.units == whole * 100 + 50 }
}
