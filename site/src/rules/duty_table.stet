// The grid of pump combinations against water levels.
import ./combination { Combination }
import ./duty { Cell, cell_for }
import ./station { Station }

// It has a cell for each of the station's levels.
pub data Row { pumps: Combination, cells: List<Cell> }

pub fn duty_table(station: Station) -> List<Row> {
  // Every combination of available pumps appears exactly once, and no other appears at all.
  claim every wanted: Combination {
    result.count(row => row.pumps == wanted)
      == if wanted.is_part_of(station.available()) { 1 } else { 0 }
  }

  // Each cell is worked out for its own row's pumps and its own column's level.
  claim every row in result { is_row_of(station, row) }

  station.available().parts().map(pumps => row_for(station, pumps))
}

spec fn is_row_of(station: Station, row: Row) -> Bool {
  row.cells.size == station.levels.size and every i, level in station.levels {
    identical(row.cells[i], cell_for(station, row.pumps, level))
  }
}

fn row_for(station: Station, pumps: Combination) -> Row {
  claim result.pumps == pumps and is_row_of(station, result)

  Row { pumps, cells: station.levels.map(level => cell_for(station, pumps, level)) }
}

// What these pumps' solo flows add up to. It's shown only to say how far off that sum is.
pub fn solo_sum(rows: [Row], pumps: Combination, level: Size) -> Int? {
  var sum = 0
  for row in rows {
    if row.pumps.positions().size > 1 or not row.pumps.is_part_of(pumps) { continue }
    :running(duty) = row.cells[level] else return none
    sum += duty.flow
  }

  sum
}
