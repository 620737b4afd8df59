fn reread(text: Str) -> Text? { Number.parse(text).map(number => "{number}") }

test "numbers are read as they're typed" {
  expect reread("0") == "0"
  expect reread("007") == "7"
  expect reread("000") == "0"
  expect reread("1,234,500") == "1234500"
  expect reread(each("1,000", "01,000")) == "1000"
  expect reread("98765432109876543210987654321") == "98765432109876543210987654321"
}

test "text that isn't a whole number is refused" {
  expect reread(each("", ",", "3,5", "1234,567", ",123", "123,", "1.5", "-1", "1 2", "1e3")) is none
}

test "numbers read, print and compare as machine integers do" (a: u64, b: u64) {
  first = Number.parse("{a}") else panic("digits")
  second = Number.parse("{b}") else panic("digits")
  expect "{first}" == "{a}"
  expect first.is_less(second) == (a < b)
  expect first.is_zero() == (a == 0)
}
