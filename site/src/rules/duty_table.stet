// The grid of pump combinations against water levels.
import ./combination { Combination }
import ./duty { Cell, cell_for }
import ./station { Station }
import ./units { Hertz, full_speed, slowest_drive }

// Whatever is listed by frequency begins at 49 Hz, and goes down by 1 Hz at a time.
const first_slowed = full_speed - 1
const max_slowed = full_speed - slowest_drive

// `cells` has one for each of the station's levels, at full speed. `slowed` has the same for each
// lower frequency, as far down as the pumps' drives go.
pub data Row { pumps: Combination, cells: List<Cell>, slowed: List<List<Cell>> = [] }
  where slowed.size <= max_slowed

pub fn Row.lowest_hertz(self) -> Hertz { full_speed - @slowed.size }

pub fn Row.has_drive(self) -> Bool { @lowest_hertz() < full_speed }

pub fn Row.cell_at(self, level: Size, hertz: Hertz) -> read Cell? {
  claim if hertz < @lowest_hertz() { result is none }

  if hertz == full_speed { return @cells.get(level) }
  (try @slowed.get(first_slowed - hertz)).get(level)
}

// What a cell that's beyond its readings is known to give at full speed.
pub fn Row.at_least(self, level: Size) -> Int? {
  claim if @cell_at(level, 50) is some(:off_curve(_, some(flow))) {
    result == Int(flow)
  } else {
    result is none
  }

  :off_curve(_, at_least) = try @cells.get(level) else return none
  try at_least
}

pub fn duty_table(station: Station) -> List<Row> {
  // Every combination of available pumps appears exactly once, and no other appears at all.
  claim every wanted: Combination {
    result.count(row => row.pumps == wanted)
      == if wanted.is_part_of(station.available()) { 1 } else { 0 }
  }

  // Each cell is worked out for its own row's pumps and its own column's level.
  claim every row in result { is_row_of(station, row) }

  parts = station.available().parts()
  lowest = parts.map(pumps => station.lowest_hertz(pumps)).min() else full_speed
  slowed = List.filled_by(full_speed - lowest, i => station.at(first_slowed - i))
  rows = parts.map(pumps => row_for(station, slowed, pumps))

  // There's a row for each part, in order. Without this step, the proof needs a long search.
  prove rows.map(row => row.pumps) == parts
  rows
}

// It has a cell at each frequency that's a setting of its pumps, and at no other.
spec fn is_row_of(station: Station, row: Row) -> Bool {
  row.cells.size == station.levels.size and every i, level in station.levels {
    identical(row.cells[i], cell_for(station, row.pumps, level)) and every hertz: Hertz {
      match row.cell_at(i, hertz) {
        some(cell) => station.is_setting(row.pumps, hertz)
          and identical(cell, cell_for(station.at(hertz), row.pumps, level))
        none => not station.is_setting(row.pumps, hertz)
      }
    }
  }
}

fn row_for(station: Station, slowed: [Station], pumps: Combination) -> Row {
  proved require full_speed - station.lowest_hertz(pumps) <= slowed.size <= max_slowed
  proved require every i, it in slowed { identical(it, station.at(first_slowed - i)) }
  claim result.pumps == pumps and is_row_of(station, result)

  allowed = slowed[..full_speed - station.lowest_hertz(pumps)]
  Row { pumps, cells: cells_for(station, pumps), slowed: allowed.map(it => cells_for(it, pumps)) }
}

fn cells_for(station: Station, pumps: Combination) -> List<Cell> {
  station.levels.map(level => cell_for(station, pumps, level))
}

// What these pumps' solo flows add up to. It's shown only to say how far off that sum is.
pub fn solo_sum(rows: [Row], pumps: Combination, level: Size, hertz: Hertz) -> Int? {
  var sum = 0
  for row in rows {
    if row.pumps.positions().size > 1 or not row.pumps.is_part_of(pumps) { continue }
    own_hertz = if row.has_drive() { hertz } else { full_speed }
    :running(duty) = try row.cell_at(level, own_hertz) else return none
    sum += duty.flow
  }

  sum
}
