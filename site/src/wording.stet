// What the page says about a cell.
import ./figures
import ./rules/combination { Combination }
import ./rules/duty { Cell, Duty }
import ./rules/station { Station }

pub fn energy(duty: Duty) -> Text { marked(figures.energy(duty.energy), duty.is_estimate()) }

pub fn marked(figure: Str, is_estimate: Bool) -> Text {
  if is_estimate { "≈{figure}" } else { figure }
}

// A few words on what's wrong, or none if nothing is.
pub fn remark(station: Station, pumps: Combination, cell: Cell) -> Text {
  match cell {
    :running(duty) => if duty.settles() { "Settles" } else { "" }
    :shut_out(shut) if shut == pumps.positions() => "Can't lift"
    :shut_out(shut) => "{names(station, shut.map(pump => Int(pump)))} shut out"
    :off_curve(_) => "Beyond readings"
    :needs_data => "Needs data"
  }
}

fn names(station: Station, positions: [Int]) -> Text {
  positions.map(position => copy station.slots[position].name).join(" and ")
}
