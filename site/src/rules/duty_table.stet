// The grid of pump combinations against water levels.
import ./combination { Combination }
import ./duty { Cell, cell_for }
import ./station { Station }

// It has a cell for each of the station's levels.
pub data Row { pumps: Combination, cells: List<Cell> }

pub fn duty_table(station: Station) -> List<Row> {
  // Every combination of available pumps appears exactly once, and no other appears at all.
  claim every wanted: Combination {
    result.count(row => row.pumps == wanted)
      == if wanted.is_part_of(station.available()) { 1 } else { 0 }
  }

  station.available().parts().map(pumps => row_for(station, pumps))
}

fn row_for(station: Station, pumps: Combination) -> Row {
  claim result.pumps == pumps and result.cells.size == station.levels.size

  Row { pumps, cells: station.levels.map(level => cell_for(station, pumps, level)) }
}

// What these pumps' solo flows add up to. It's shown only to say how far off that sum is.
pub fn solo_sum(rows: [Row], pumps: Combination, level: Size) -> Int? {
  var sum = 0
  for row in rows {
    if row.pumps.positions().size > 1 or not row.pumps.is_part_of(pumps) { continue }
    :running(duty) = row.cells[level] else return none
    sum += duty.flow
  }

  sum
}
