// The duty table as CSV, with a line for each cell.
import csv
import ./figures
import ./rules/duty { Cell }
import ./rules/duty_table { Row }
import ./rules/station { Station }
import ./wording

const headings: List<Text> = [
  "Pumps",
  "Level",
  "Level (m NAP)",
  "Flow (m³/h)",
  "Energy (kWh/m³)",
  "Slowest speed (m/s)",
  "Power",
  "Remark",
]

// Excel needs this to read the file as UTF-8.
const byte_order_mark = "\u{feff}"

// A spreadsheet that has decimal commas, as a Dutch one does, expects semicolons between cells.
pub fn to_csv(station: Station, rows: [Row], decimal_mark: Str) -> Text {
  var writer = csv.Writer.for_people(if decimal_mark == "," { ';' } else { ',' })
  writer.write_row(headings)
  for row in rows {
    for i, level in station.levels {
      writer.write_cell(station.name_of(row.pumps))
      writer.write_cell(level.name)
      writer.write_cell(figures.meters(level.height).replace(".", decimal_mark))
      for figure in figures_of(row.cells[i]) {
        writer.write_cell(figure.replace(".", decimal_mark))
      }

      writer.write_cell(wording.remark(station, row.pumps, row.cells[i]))
      writer.end_row()
    }
  }

  byte_order_mark + writer.take_text()
}

fn figures_of(cell: Cell) -> List<Text> {
  :running(duty) = cell else return ["", "", "", ""]
  slowest = duty.slowest.map(speed => figures.speed(speed.cm_a_second)) else ""
  source = if duty.is_estimate() { "estimated" } else { "measured" }
  [figures.flow(duty.flow), figures.energy(duty.energy), slowest, source]
}
