// The cell that's being looked at. It stays with its level and its pumps while the worksheet is
// edited. Their names wouldn't do for that, since a blank or repeated one is numbered by position.
import ./rules/advice { added_setting, pick_for }
import ./rules/combination { Combination }
import ./rules/duty_table { Row }
import ./rules/station { Station }
import ./rules/units { Hertz, full_speed }
import ./sheet/interpret { level_names, lowest_hertz_of }
import ./sheet/sheet { Sheet }
import ./worksheet

// These are positions in the sheet's own lists.
data Chosen { sheet: Sheet = Sheet.blank(), level: Size? = none, pumps: List<Size> = [] }

var last_seen = Chosen {}
live chosen = @last_seen.followed_into(worksheet.typed)

task keep_up {
  restart on worksheet.typed

  @last_seen = @chosen
}

fn Chosen.followed_into(self, sheet: Sheet) -> Chosen {
  pumps = @pumps.filter_map(at => follow(at, @sheet.pumps, sheet.pumps))
  Chosen {
    sheet,
    level: if @level is some(at) { follow(at, @sheet.levels, sheet.levels) } else { none },
    pumps: if pumps.size == @pumps.size { pumps.sorted() } else { [] },
  }
}

// Where an item is after an edit to its list, unless it's gone.
fn follow<T: Equal>(at: Size, before: [T], after: [T]) -> Size? {
  is_in_place = at < after.size
    and (after[at] == before[at]
      or (after[..at] == before[..at] and after[at + 1..] == before[at + 1..]))
  if is_in_place { at } else { after.find(before[at]) }
}

// Until one is chosen it's the lowest, which is the hardest to pump from.
pub live level: Size = match worksheet.interpreted {
  :ready(station) => chosen_column(station) else 0
  :lacking(_) => 0
}

// Until one is chosen it follows the recommendation.
pub live row: Row? = worksheet.rows.get(chosen_row() else picked_row() else 0)

fn chosen_column(station: Station) -> Size? {
  names = level_names(worksheet.typed.levels)
  at = try @chosen.level
  station.levels.find_where(it => it.name == names[at])
}

fn chosen_row() -> Size? {
  worksheet.rows.find_where(it => positions_of(it.pumps) == @chosen.pumps)
}

fn picked_row() -> Size? {
  pick = try pick_for(worksheet.rows, @level, worksheet.inflow)
  worksheet.rows.find_where(it => it.pumps == pick)
}

fn positions_of(pumps: Combination) -> List<Size> { pumps.positions().map(at => Size(at)) }

fn position_of(level_name: Str) -> Size? {
  level_names(worksheet.typed.levels).find_where(it => it == level_name)
}

pub fn choose_level(name: Str) { @last_seen = Chosen { ..@chosen, level: position_of(name) } }

pub fn choose_pumps(pumps: Combination) {
  @last_seen = Chosen { ..@chosen, pumps: positions_of(pumps) }
}

pub fn follow_pick() { @last_seen.pumps = [] }

pub fn start_over() {
  @last_seen = Chosen {}
  @last_step = none
}

// The frequency that the detail was stepped to, and the cell that it showed.
data Step { cell: Chosen, hertz: Hertz }

var last_step: Step? = none
live step = lasting_step()

// A step that has lapsed is forgotten, so going back to its cell or its inflow starts over too.
task keep_step {
  restart on @step

  @last_step = @step
}

pub live hertz: Hertz = stepped_hertz() else added_hertz() else full_speed

pub fn step_to(wanted: Hertz) {
  @last_step = shown_cell().map(cell => Step { cell, hertz: wanted })
}

fn lasting_step() -> Step? {
  last = try @last_step
  cell = last.cell.followed_into(worksheet.typed)
  drives = cell.pumps.filter_map(at => lowest_hertz_of(cell.sheet.pumps[at]))
  if cell.sheet.inflow != last.cell.sheet.inflow or drives.any(lowest => lowest > last.hertz) {
    return none
  }

  // A half-typed number can take away the table, the level or the drive, or move the pick. So the
  // step waits until the edit is over and there's a table.
  followed = Step { ..last, cell }
  is_waiting = worksheet.is_mid_edit or worksheet.interpreted is :lacking(_)
  if is_waiting or applies(followed) { followed } else { none }
}

fn applies(wanted: Step) -> Bool {
  wanted.cell == shown_cell() and @row is some(shown) and wanted.hertz >= shown.lowest_hertz()
}

fn stepped_hertz() -> Hertz? {
  if applies(try @step) { @step?.hertz } else { none }
}

fn shown_cell() -> Chosen? {
  :ready(station) = worksheet.interpreted else return none
  Chosen {
    sheet: worksheet.typed,
    level: position_of(station.levels[@level].name),
    pumps: positions_of((try @row).pumps),
  }
}

fn added_hertz() -> Hertz? { added_setting(try @row, @level, worksheet.inflow)?.hertz }
