// The cell that's being looked at. It stays with its level and its pumps while the worksheet is
// edited. Their names wouldn't do for that, since a blank or repeated one is numbered by position.
import ./rules/advice { pick_for }
import ./rules/combination { Combination }
import ./rules/duty_table { Row }
import ./rules/station { Station }
import ./sheet/interpret { level_names }
import ./sheet/sheet { Sheet }
import ./worksheet

// These are positions in the sheet's own lists.
data Chosen { sheet: Sheet = Sheet.blank(), level: Size? = none, pumps: List<Size> = [] }

var last_seen = Chosen {}
live chosen = @last_seen.followed_into(worksheet.typed)

task keep_up {
  restart on worksheet.typed

  @last_seen = @chosen
}

fn Chosen.followed_into(self, sheet: Sheet) -> Chosen {
  pumps = @pumps.filter_map(at => follow(at, @sheet.pumps, sheet.pumps))
  Chosen {
    sheet,
    level: if @level is some(at) { follow(at, @sheet.levels, sheet.levels) } else { none },
    pumps: if pumps.size == @pumps.size { pumps.sorted() } else { [] },
  }
}

// Where an item is after an edit to its list, unless it's gone.
fn follow<T: Equal>(at: Size, before: [T], after: [T]) -> Size? {
  is_in_place = at < after.size
    and (after[at] == before[at]
      or (after[..at] == before[..at] and after[at + 1..] == before[at + 1..]))
  if is_in_place { at } else { after.find(before[at]) }
}

// Until one is chosen it's the lowest, which is the hardest to pump from.
pub live level: Size = match worksheet.interpreted {
  :ready(station) => chosen_column(station) else 0
  :lacking(_) => 0
}

// Until one is chosen it follows the recommendation.
pub live row: Row? = worksheet.rows.get(chosen_row() else picked_row() else 0)

fn chosen_column(station: Station) -> Size? {
  names = level_names(worksheet.typed.levels)
  at = try @chosen.level
  station.levels.find_where(it => it.name == names[at])
}

fn chosen_row() -> Size? {
  worksheet.rows.find_where(it => positions_of(it.pumps) == @chosen.pumps)
}

fn picked_row() -> Size? {
  pick = try pick_for(worksheet.rows, @level, worksheet.inflow)
  worksheet.rows.find_where(it => it.pumps == pick)
}

fn positions_of(pumps: Combination) -> List<Size> { pumps.positions().map(at => Size(at)) }

pub fn choose_level(name: Str) {
  @last_seen = Chosen {
    ..@chosen,
    level: level_names(worksheet.typed.levels).find_where(it => it == name),
  }
}

pub fn choose_pumps(pumps: Combination) {
  @last_seen = Chosen { ..@chosen, pumps: positions_of(pumps) }
}

pub fn follow_pick() { @last_seen.pumps = [] }
pub fn start_over() { @last_seen = Chosen {} }
