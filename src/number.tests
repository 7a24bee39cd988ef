import ./samples { number }

fn reprinted(text: Str) -> Text? { Number.read(text).map(number => "{number}") }

test "reads the usual ways to write a number" {
  expect reprinted("100") == "100"
  expect reprinted("+1.50") == "1.5"
  expect reprinted("-.25") == "-0.25"
  expect reprinted("7.") == "7"
  expect reprinted("-0.0") == "0"
  expect reprinted("1.5E+20") == "150000000000000000000"
  expect reprinted("9.876543210987654321e-07") == "0.0000009876543210987654321"
}

test "rounds at the thirtieth decimal place" {
  expect reprinted("1.6e-30") == "0.{"0".repeat(29)}2"
  expect reprinted("-1e-999") == "0"
}

test "a number may have any count of digits" {
  expect reprinted("7".repeat(5001)) == "7".repeat(5001)
}

test "refuses what isn't a number" {
  text = each("", "-", ".", ".-5", "1.2.3", "1,5", "1 ", "e5", "1e", "1e1000", "nan", "inf", "0x10")
  expect Number.read(text) is none
}

test "pads a number to the places asked for, and drops none of its digits" {
  expect number("20").format(min_places: 2) == "20.00"
  expect number("100").format(min_places: 0) == "100"
  expect number("-0.5").format(min_places: 6) == "-0.500000"
  expect number("1.005").format(min_places: 2) == "1.005"
}

type Thousandths = Decimal(3)

test "agrees with the built-in decimals" (decimal: Thousandths) {
  expect reprinted(decimal.text()) == decimal.text().without_trailing_zeros()
}

test "reads back what it prints" (value: Number) { expect Number.read("{value}") == value }
