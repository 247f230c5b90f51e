expect read("2") == 16
expect read("3/8") == 3
expect read("2 3/8") == 19
expect read("1 1/2") == 12
expect read("2.375") == 19

test "a length that isn't a positive number of eighths is refused" {
  expect read(each("", "0", "0/8", "-1", "1/3", "1/0", "2.3", "2 3", "-1 3/8", "3-Aug")) is none
}

expect read("9223372036854775807 1/8") is none

expect show(0) == "0"
expect show(19) == "2 3/8"

test "a length reads back from how it's shown" (eighths: u32) {
  if eighths > 0 { expect read(show(eighths)) == Int(eighths) }
}
