// What the page says of entries that may be wrong, but don't hold the results back.
import ./rules/units { full_speed }
import ./sheet/interpret { has_wrong_power, lowest_hertz_of, pump_names, unfinished_levels }
import ./sheet/level_slip { levels_above_discharge }
import ./sheet/power_slip { suspect_spread }
import ./sheet/quantity { plain }
import ./sheet/sheet { Sheet, TypedReading }
import ./wording

// Lists the unfinished powers, frequencies and levels, which the results do without.
pub fn unfinished(sheet: Sheet) -> Text? {
  names = pump_names(sheet)
  var phrases = List<Text>()
  for i, pump in sheet.pumps {
    powers = pump.readings.count(has_wrong_power)
    if powers > 0 {
      phrases.push("the power in {powers.with_noun("reading", "readings")} of {names[i]}")
    }

    if lowest_hertz_of(pump) is none and not pump.lowest_frequency.is_blank() {
      phrases.push("the lowest frequency of {names[i]} (it stays at {full_speed} Hz)")
    }
  }

  levels = unfinished_levels(sheet.levels).size
  if levels > 0 { phrases.push(levels.with_noun("level", "levels")) }
  if phrases.is_empty() { return none }
  "Unfinished, and left out of these results: {phrases.join(", ")}."
}

// The likely slips that the results rest on. A pump that's switched off has no part in those.
pub fn slips(sheet: Sheet) -> List<Text> {
  names = pump_names(sheet)
  var found = level_slips(sheet)
  for i, pump in sheet.pumps {
    if pump.is_available and power_slip(names[i], pump.readings) is some(notice) {
      found.push(notice)
    }
  }

  found
}

pub fn level_slips(sheet: Sheet) -> List<Text> {
  levels_above_discharge(sheet)
    .map(level => "{wording.level_label(level)}, is above the discharge level. Check its sign.")
}

pub fn power_slip(name: Str, rows: [TypedReading]) -> Text? {
  spread = try suspect_spread(rows)
  "{name}'s powers run from {plain(spread.lowest)} to {plain(spread.highest)} kW. "
    + "Check them for a slip."
}
