// A water level above the discharge has probably lost its minus sign. It may be right, so it's
// still used.
import ../rules/station { Level }
import ./interpret { level_names }
import ./meaning
import ./quantity { Quantity }
import ./sheet { Sheet, TypedLevel }

// They're in the order in which they were typed.
pub fn levels_above_discharge(sheet: Sheet) -> List<Level> {
  spec labels = level_names(sheet.levels)

  // Every such level is listed with its own name and height, and no other is.
  claim result.size == sheet.levels.count(row => is_above(row, sheet.discharge))
  claim every i, row in sheet.levels {
    if is_above(row, sheet.discharge) {
      i < labels.size and any level in result {
        level.name == labels[i] and meaning.says(row.height, :level, level.height)
      }
    }
  }

  discharge = Quantity.discharge.parse(sheet.discharge) else return []
  names = level_names(sheet.levels)
  var found = List<Level>()
  for i, row in sheet.levels {
    height = Quantity.level.parse(row.height) else continue
    if height > discharge { found.push(Level { name: names[i], height: height.units }) }
  }

  found
}

spec fn is_above(row: TypedLevel, discharge: Str) -> Bool {
  Quantity.level.parse(row.height) is some(height)
    and Quantity.discharge.parse(discharge) is some(limit)
    and height.units > limit.units
}
