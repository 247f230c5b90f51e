expect read("1250") == 1250
expect read("1,250.5") == 1250.50
expect read("-80") == -80
expect read("(1,080.25)") == -1080.25

test "an amount that could be misread is refused" {
  expect read(each("", "-", "12,50", "0,125", "1234,567", "1.005", "1.2E+5", "--5", "(5", "5."))
    is none
}

expect read("92233720368547758.08") is none

expect show(1250, "$") == "$1,250"
expect show(-1250.50, "£") == "−£1,250.50"

test "an amount reads back from how it's shown" (amount: Allowance) {
  expect read(show(amount, "")) == amount
}
