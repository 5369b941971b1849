// The cell that's being looked at. It's kept by the names of its level and its pumps, so that it
// stays put while rows and columns come and go.
import ./rules/advice { pick_for }
import ./rules/duty_table { Row }
import ./rules/station { Station }
import ./worksheet

var level_name: Text? = none
var pumps_name: Text? = none

// Until one is chosen it's the lowest, which is the hardest to pump from.
pub live level: Size = match worksheet.interpreted {
  :ready(station) => station.levels.find_where(it => it.name == @level_name) else 0
  :lacking(_) => 0
}

// Until one is chosen it follows the recommendation.
pub live row: Row? = match worksheet.interpreted {
  :ready(station) => worksheet.rows.get(chosen_row(station) else picked_row() else 0)
  :lacking(_) => none
}

fn chosen_row(station: Station) -> Size? {
  worksheet.rows.find_where(it => station.name_of(it.pumps) == @pumps_name)
}

fn picked_row() -> Size? {
  pick = try pick_for(worksheet.rows, @level, worksheet.inflow)
  worksheet.rows.find_where(it => it.pumps == pick)
}

pub fn choose_level(name: Str) { @level_name = name }
pub fn choose_pumps(name: Str) { @pumps_name = name }
pub fn follow_pick() { @pumps_name = none }
