// A power that's far from the pump's others is probably a slip. It may be right, so it's still
// used.
import ./interpret { has_wrong_power }
import ./quantity { Amount, Quantity }
import ./sheet { TypedReading }

const slip_factor = 5

// In kW.
pub data Spread { lowest: Amount, highest: Amount }

pub fn suspect_spread(rows: [TypedReading]) -> Spread? {
  // A warning gives two powers that count, of which one is more than five times the other.
  claim if result is some(spread) {
    spread.highest.units > 5 * spread.lowest.units
      and any row in rows { counted(row) == spread.lowest }
      and any row in rows { counted(row) == spread.highest }
  }

  // Those are the lowest and the highest.
  claim every row in rows {
    if result is some(spread) and counted(row) is some(power) {
      spread.lowest <= power <= spread.highest
    }
  }

  // No two powers are that far apart without one.
  claim every one in rows {
    every other in rows {
      if counted(one) is some(low) and counted(other) is some(high) and high.units > 5 * low.units {
        result is not none
      }
    }
  }

  powers = rows.filter_map(power_in)
  (lowest, highest) = (try powers.min(), try powers.max())
  if highest > lowest * slip_factor { Spread { lowest, highest } } else { none }
}

fn power_in(row: TypedReading) -> Amount? {
  claim result == counted(row)

  if has_wrong_power(row) { none } else { Quantity.power.parse(row.power) }
}

// A valid power counts, unless it's known to be less than what the sewage receives.
spec fn counted(row: TypedReading) -> Amount? {
  power = try Quantity.power.parse(row.power)
  flow = Quantity.flow.parse(row.flow) else return power
  head = Quantity.head.parse(row.head) else return power
  if power.units * 3600 * 100 * 1_000_000 >= 981 * flow.units * head.units { power } else { none }
}
