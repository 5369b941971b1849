// The duty table: pump combinations down the side, and water levels along the top.
import fields
import extra/data_table
import ../figures
import ../rules/advice { Choice, added_setting, pick_for }
import ../rules/duty { Duty }
import ../rules/duty_table { Row }
import ../rules/station { Station }
import ../selection
import ../wording
import ./tags { PumpTags }

data Line { at: Size, pumps: Text }
pub Line is fields.Fields

// A table that isn't paged draws only the rows in view, so this has one page with room for all.
const one_page = data_table.Query { page_size: 100 }

// A level's column has its position as its field.
fn columns_for(station: Station) -> List<data_table.Column> {
  var columns: List<data_table.Column> = [data_table.column("pumps", "Pumps", sortable: false)]
  for i, level in station.levels {
    label = "{level.name}\n{figures.height(level.height)} m"
    columns.push(data_table.column("{i}", label, has_data: false))
  }

  columns
}

pub view DutyGrid(station: Station, rows: List<Row>, inflow: Int?) {
  live picks = List.filled_by(station.levels.size, level => pick_for(rows, level, inflow))
  live lines = List.filled_by(rows.size, at => Line { at, pumps: station.name_of(rows[at].pumps) })
  live columns = columns_for(station)
  live table = data_table.table(@lines, line => "{line.at}", @columns, one_page)

  <section class="panel" aria-labelledby="duty-title">
    <hgroup>
      <h2 id="duty-title">"Duty table"</h2>
      <p class="note">
        "Each combination at each wet-well level, in meters NAP. Choose a cell to look inside it."
      </p>
    </hgroup>
    <data_table.Table
      table={@table}
      label="Duty table"
      empty="No pump is available."
      cards={false}
      class="duties pin-first"
    >
      view cell(line, field) {
        row = rows.get(line.at) else return
        if field.to_int() is some(level) {
          <DutyCell
            station={station}
            row={row}
            level={level}
            added={added_setting(row, level, inflow)}
            is_best={@picks.get(level) == some(some(row.pumps))}
          />
        } else {
          <PumpTags station={station} pumps={row.pumps}/>
        }
      }
    </data_table.Table>
  </section>
}

view DutyCell(station: Station, row: Row, level: Size, added: Choice?, is_best: Bool) {
  fn choose() {
    selection.choose_column(level)
    selection.choose_pumps(row.pumps)
  }

  cell = row.cells.get(level) else return
  is_best_at_full_speed = is_best and added is none

  <button
    class="plain duty"
    aria-pressed={selection.column == level and selection.row?.pumps == row.pumps}
    on.click={choose()}
    class.best={is_best_at_full_speed}
    class.blank={cell is not :running(_)}
  >
    if cell is :running(duty) {
      <Figures duty={duty}/>
      if is_best_at_full_speed { <span class="pick">"Most economical"</span> }
    } else {
      <span>{wording.remark(station, row.pumps, cell)}</span>
      if row.at_least(level) is some(flow) {
        <span class="at-least">"At least " <span>"{figures.flow(flow)} m³/h"</span></span>
      }
    }
    if added is some(choice) { <AddedSetting choice={choice} is_best={is_best}/> }
  </button>
}

view AddedSetting(choice: Choice, is_best: Bool) {
  <span class="added" class.best={is_best}>
    <span class="setting">
      "At {choice.hertz} Hz: "
      <span>"{figures.flow(choice.duty.flow)} m³/h,"</span>" "
      <span>"{wording.energy(choice.duty)} kWh/m³"</span>
    </span>
    if is_best { <span class="pick">"Most economical"</span> }
  </span>
}

view Figures(duty: Duty) {
  <span><b class="rate">{figures.flow(duty.flow)}</b>" m³/h"</span>
  <span><span class="energy">{wording.energy(duty)}</span>" kWh/m³"</span>
  if duty.slowest is some(speed) and speed.is_too_slow {
    <span class="slow">"Settles, {figures.speed(speed.cm_a_second)} m/s"</span>
  }
}
