test "a number may have a point or a comma" {
  expect Quantity.head.parse("12.5") == 12.5
  expect Quantity.head.parse(" 12,5 ") == 12.5
  expect Quantity.level.parse("−4,20") == -4.2
  expect Quantity.level.parse("+3.8") == 3.8
}

test "what could be a thousands separator is refused" {
  expect Quantity.length.parse(each("1.250", "1,250", "2.000", "1.250,5", "1 250")) is none
  for quantity in Quantity.all { expect quantity.places < 3 or quantity.high < 1000 }
}

test "an exponent doesn't get around the limit on decimals" {
  expect Quantity.inflow.parse("800009e-4") is none
  expect Quantity.friction.parse("2E-02") == 0.02
}

test "a number reads back as it was written, if it's in range" (
  quantity: Quantity,
  digits: i32,
  has_comma: Bool,
) {
  scale = 10.pow(quantity.places)
  size = Int(digits).abs()
  (sign, mark) = (if digits < 0 { "-" } else { "" }, if has_comma { "," } else { "." })
  decimals = if scale == 1 { "" } else { "{mark}{(size % scale).zero_pad(quantity.places)}" }
  parsed = quantity.parse("{sign}{size / scale}{decimals}")
  amount = Amount.units(Int(digits) * 1_000_000 / scale)
  if quantity.low <= amount <= quantity.high {
    expect parsed == amount
  } else {
    expect parsed is none
  }
}

test "a diameter in meters, or an efficiency as a fraction, is refused" {
  expect Quantity.diameter.parse("0.4") is none
  expect Quantity.efficiency.parse("0.7") is none
}

test "words and half-typed numbers are refused" {
  expect Quantity.level.parse(each("", "-", ".", "abc", "4 m", "1e999")) is none
}

test "a rule is put in words" {
  expect Quantity.flow.rule() == "Flow must be from 0 to 50000, with at most 2 decimals."
  expect Quantity.friction.rule() == "Friction must be from 0.005 to 0.2, with at most 5 decimals."
}

test "a lowest frequency is a whole number from 30 to 49" {
  expect Quantity.lowest_frequency.parse("30") == 30
  expect Quantity.lowest_frequency.parse(" 49 ") == 49
  expect Quantity.lowest_frequency.parse(each("29", "50", "42.5", "42,5", "425e-1", "40 Hz"))
    is none
}
