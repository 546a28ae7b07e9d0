expect show(3909) == "1:05:09"
expect [0, 59, 120, 725].map(show_length) == ["0 s", "59 s", "2 min", "12 min 5 s"]

test "a time reads back" (second: u16) { expect parse(show(second)) == Int(second) }

test "what isn't plainly a time is refused" {
  expect parse(each("", "90", "1:30", "0:60:00", "0:00:60", "-1:00:00", "1::", "1:2:3:4")) is none
  expect parse("9223372036854775807:00:00") is none
}
