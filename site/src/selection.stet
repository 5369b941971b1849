// The part of the table that's being looked at. It's kept by name, so that it stays put while rows
// and columns come and go.
import ./worksheet

var level_name: Text? = none

// Until one is chosen it's the lowest, which is the hardest to pump from.
pub live level: Size = match worksheet.interpreted {
  :ready(station) => station.levels.find_where(it => it.name == @level_name) else 0
  :lacking(_) => 0
}

pub fn choose_level(name: Str) { @level_name = name }
