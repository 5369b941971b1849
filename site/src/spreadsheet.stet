// The duty table as CSV, with a line for each cell.
import csv
import ./figures
import ./rules/advice { Choice, added_setting }
import ./rules/duty { Cell, Duty }
import ./rules/duty_table { Row }
import ./rules/station { Station }
import ./wording

const headings: List<Text> = [
  "Pumps",
  "Level",
  "Level (m NAP)",
  "Flow (m³/h)",
  "Energy (kWh/m³)",
  "Slowest speed (m/s)",
  "Power",
  "Remark",
]

const drive_headings: List<Text> = [
  "Slowed frequency (Hz)",
  "Slowed flow (m³/h)",
  "Slowed energy (kWh/m³)",
  "Slowed power",
]

// Excel needs this to read the file as UTF-8.
const byte_order_mark = "\u{feff}"

// A spreadsheet that has decimal commas, as a Dutch one does, expects semicolons between cells.
pub fn to_csv(station: Station, rows: [Row], inflow: Int?, decimal_mark: Str) -> Text {
  var writer = csv.Writer.for_people(if decimal_mark == "," { ';' } else { ',' })
  has_drive = station.has_drive(station.available())
  writer.write_row(if has_drive { headings + drive_headings } else { headings })
  for row in rows {
    for i, level in station.levels {
      writer.write_cell(station.name_of(row.pumps))
      writer.write_cell(level.name)
      writer.write_cell(figures.meters(level.height).replace(".", decimal_mark))
      for figure in figures_of(row.cells[i]) {
        writer.write_cell(figure.replace(".", decimal_mark))
      }

      writer.write_cell(wording.remark(station, row.pumps, row.cells[i]))
      if has_drive {
        for figure in added_figures(added_setting(row, i, inflow)) {
          writer.write_cell(figure.replace(".", decimal_mark))
        }
      }

      writer.end_row()
    }
  }

  byte_order_mark + writer.take_text()
}

fn figures_of(cell: Cell) -> List<Text> {
  :running(duty) = cell else return ["", "", "", ""]
  slowest = duty.slowest.map(speed => figures.speed(speed.cm_a_second)) else ""
  [figures.flow(duty.flow), figures.energy(duty.energy), slowest, source_of(duty)]
}

fn added_figures(added: Choice?) -> List<Text> {
  choice = added else return ["", "", "", ""]
  duty = choice.duty
  ["{choice.hertz}", figures.flow(duty.flow), figures.energy(duty.energy), source_of(duty)]
}

fn source_of(duty: Duty) -> Text {
  if duty.is_estimate() { "estimated" } else { "measured" }
}
