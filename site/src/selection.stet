// The cell that's being looked at. The views know a level by its column, but the columns move as
// heights are typed, and a blank or repeated name is numbered by position. So the choice is kept as
// positions in the sheet's own lists, and those are followed through each change.
import ./rules/advice { pick_for }
import ./rules/combination { Combination }
import ./rules/duty_table { Row }
import ./rules/station { Station }
import ./sheet/interpret { level_names }
import ./sheet/sheet { Sheet }
import ./worksheet

// Where a cell's level and pumps stand in this sheet. Either may be left open.
pub data Place {
  sheet: Sheet = Sheet.blank(),
  level_position: Size? = none,
  pump_positions: List<Size> = [],
}

// The same place in a later sheet. The level is left open if it's gone, and the pumps if any is.
pub fn Place.followed_into(self, sheet: Sheet) -> Place {
  pumps = @pump_positions.filter_map(at => follow(at, @sheet.pumps, sheet.pumps))
  Place {
    sheet,
    level_position: if @level_position is some(at) {
      follow(at, @sheet.levels, sheet.levels)
    } else {
      none
    },
    pump_positions: if pumps.size == @pump_positions.size { pumps.sorted() } else { [] },
  }
}

// Where an item is after a change to its list, unless it's gone. Items have no ids, so one that has
// moved is found by what it holds.
fn follow<T: Equal>(at: Size, before: [T], after: [T]) -> Size? {
  // That search would take an unchanged item for an earlier twin, and would lose the one that's
  // being typed in, which is known by all the others being unchanged.
  is_in_place = at < after.size
    and (after[at] == before[at]
      or (after[..at] == before[..at] and after[at + 1..] == before[at + 1..]))
  if is_in_place { at } else { after.find(before[at]) }
}

var last_seen = Place {}
live chosen = @last_seen.followed_into(worksheet.typed)

// `follow` can only see through one change at a time.
task keep_up {
  restart on worksheet.typed

  @last_seen = @chosen
}

// For each column of the table, the position of its level in the sheet.
live level_positions: List<Size> = match worksheet.interpreted {
  :ready(station) => positions_of_levels(station, worksheet.typed)
  :lacking(_) => []
}

// Until one is chosen it's the lowest level's, which is the hardest to pump from.
pub live column: Size = chosen_column() else 0

// Until one is chosen it follows the recommendation.
pub live row: Row? = worksheet.rows.get(chosen_row() else picked_row() else 0)

// The cell that's shown, whether or not it was chosen.
pub fn shown_place() -> Place? {
  Place {
    sheet: worksheet.typed,
    pump_positions: positions_of_pumps((try @row).pumps),
    level_position: @level_positions[@column],
  }
}

pub fn choose_column(wanted: Size) {
  @last_seen = Place { ..@chosen, level_position: @level_positions[wanted] }
}

pub fn choose_pumps(pumps: Combination) {
  @last_seen = Place { ..@chosen, pump_positions: positions_of_pumps(pumps) }
}

pub fn follow_pick() { @last_seen.pump_positions = [] }

pub fn start_over() { @last_seen = Place {} }

fn chosen_column() -> Size? { @level_positions.find(try @chosen.level_position) }

fn chosen_row() -> Size? {
  worksheet.rows.find_where(it => positions_of_pumps(it.pumps) == @chosen.pump_positions)
}

fn picked_row() -> Size? {
  pick = try pick_for(worksheet.rows, @column, worksheet.inflow)
  worksheet.rows.find_where(it => it.pumps == pick)
}

// A name doesn't last from one sheet to the next, but within one, no two levels share it.
fn positions_of_levels(station: Station, sheet: Sheet) -> List<Size> {
  names = level_names(sheet.levels)
  station.levels.map(level => names.find(level.name) else panic("every column was typed"))
}

fn positions_of_pumps(pumps: Combination) -> List<Size> { pumps.positions().map(at => Size(at)) }
