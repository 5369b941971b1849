import ../notices
import ../sheet/entries { level_entries, level_from }
import ../sheet/sheet { max_levels }
import ../worksheet
import ./entry_table { EntryTable }
import ./number_field { NumberField }

pub view LevelsForm() {
  <h3>"Water levels in the wet well"</h3>
  <p class="note">"Each is a column of the duty table. Levels below NAP are negative."</p>
  <EntryTable
    noun="level"
    kinds={level_entries}
    rows={worksheet.typed.levels.map(level => level.cells())}
    max_rows={max_levels}
    on.change={worksheet.change(it => it.levels = value.map(level_from))}
  />
  for notice in notices.level_slips(worksheet.typed) { <p class="caution">{notice}</p> }
  <hr/>
  <NumberField
    kind={:discharge}
    text={worksheet.typed.discharge}
    on.change={worksheet.change(it => it.discharge = copy value)}
  />
  <p class="note">"Where the main ends in open air, or the water level over a drowned outlet."</p>
}
