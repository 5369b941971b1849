// The kinds of number that are typed into the worksheet.
import unicode

pub type Amount = Decimal(6)

// No quantity that can reach 1000 has three decimals. So 1.250, which is 1250 to a Dutch reader and
// 1¼ to an English one, is refused wherever it could be either.
pub table Quantity | label: Str           | unit: Str | places: Int | low: Amount | high: Amount {
  flow             | "Flow"               | "m³/h"    | 2           | 0           | 50_000
  head             | "Head"               | "m"       | 3           | 0           | 500
  power            | "Power"              | "kW"      | 2           | 0.01        | 10_000
  efficiency       | "Overall efficiency" | "%"       | 1           | 5           | 100
  lowest_frequency | "Lowest frequency"   | "Hz"      | 0           | 30          | 49
  length           | "Length"             | "m"       | 2           | 0.1         | 100_000
  diameter         | "Diameter"           | "mm"      | 1           | 25          | 5000
  friction         | "Friction"           | "λ"       | 5           | 0.005       | 0.2
  fittings         | "Fittings"           | "Σξ"      | 2           | 0           | 1000
  level            | "Level"              | "m NAP"   | 3           | -500        | 500
  discharge        | "Discharge level"    | "m NAP"   | 3           | -500        | 500
  min_speed        | "Settles below"      | "m/s"     | 2           | 0           | 5
  inflow           | "Expected inflow"    | "m³/h"    | 1           | 0.1         | 300_000
}

// What the last digit of a number is worth in millionths, by how many decimals it has.
const last_place = [1_000_000, 100_000, 10_000, 1000, 100, 10]

// Reads a number with a decimal point or a decimal comma.
pub fn Quantity.parse(self, typed: Str) -> Amount? {
  claim if result is some(amount) { @low <= amount <= @high }
  claim if result is some(amount) { amount.units % last_place[@places] == 0 }

  text = unicode.trim(typed).replace(",", ".").replace("−", "-")
  (_, decimals) = text.cut('.')
  if (decimals else "").size > @places { return none }
  amount = try Amount.read(text)

  // An exponent can hide decimals, as in 800009e-4.
  if amount.units % last_place[@places] != 0 { return none }
  if @low <= amount <= @high { amount } else { none }
}

pub fn Quantity.rule(self) -> Text {
  if @places == 0 {
    return "{@label} must be a whole number from {plain(@low)} to {plain(@high)}."
  }

  "{@label} must be from {plain(@low)} to {plain(@high)}, with at most {@places.with_noun("decimal", "decimals")}."
}

pub fn plain(amount: Amount) -> Text {
  var text = "{amount}"
  while text.ends_with("0") { text.truncate(text.size - 1) }
  text.strip_suffix(".") else text
}
