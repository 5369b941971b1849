// The frequency at which the detail shows its cell. It starts at the setting that the cell adds,
// and can be stepped away from that.
import ./rules/advice { added_setting }
import ./rules/units { Hertz, full_speed }
import ./selection { Place }
import ./sheet/interpret { lowest_hertz_of }
import ./worksheet

// The frequency that the detail was stepped to, and the cell that it showed.
data Step { place: Place, hertz: Hertz }

var last_step: Step? = none
live step = lasting_step()

// A step that has lapsed is forgotten, so going back to its cell or its inflow starts over too.
task keep_step {
  restart on @step

  @last_step = @step
}

pub live hertz: Hertz = stepped_hertz() else added_hertz() else full_speed

pub fn step_to(wanted: Hertz) {
  @last_step = selection.shown_place().map(place => Step { place, hertz: wanted })
}

pub fn start_over() { @last_step = none }

fn lasting_step() -> Step? {
  last = try @last_step
  place = last.place.followed_into(worksheet.typed)

  // A new inflow, or a drive that can't go so slowly, ends the step at once.
  drives = place.pump_positions.filter_map(at => lowest_hertz_of(place.sheet.pumps[at]))
  if place.sheet.inflow != last.place.sheet.inflow or drives.any(lowest => lowest > last.hertz) {
    return none
  }

  // A half-typed number can take away the table, the level or the drive, or move the pick. So the
  // step waits until the edit is over, by a click or by leaving the field, and there's a table.
  followed = Step { ..last, place }
  is_waiting = worksheet.is_mid_edit or worksheet.interpreted is :lacking(_)
  if is_waiting or applies(followed) { followed } else { none }
}

fn applies(wanted: Step) -> Bool {
  wanted.place == selection.shown_place()
    and selection.row is some(row)
    and wanted.hertz >= row.lowest_hertz()
}

fn stepped_hertz() -> Hertz? {
  if applies(try @step) { @step?.hertz } else { none }
}

fn added_hertz() -> Hertz? {
  added_setting(try selection.row, selection.column, worksheet.inflow)?.hertz
}
