import widgets/dialog
import widgets/shortcuts
import widgets/toasts
import widgets/tooltips
import ./detail_frequency
import ./notices
import ./rules/station { Station }
import ./selection
import ./views/advice_panel { AdvicePanel }
import ./views/detail_panel { DetailPanel }
import ./views/duty_grid { DutyGrid }
import ./views/inputs { Inputs, Unfinished }
import ./views/sketch { Sketch }
import ./views/top_bar { TopBar }
import ./worksheet

type Shortcut = undo | redo

const commands: List<shortcuts.Command<Shortcut>> = [
  shortcuts.Command { id: Shortcut.undo, label: "Undo", keys: "mod+z" },
  shortcuts.Command { id: Shortcut.redo, label: "Redo", keys: "mod+shift+z" },
  shortcuts.Command { id: Shortcut.redo, label: "Redo", keys: "mod+y" },
]

view Page() {
  var listener = shortcuts.Listener()

  fn press(key: KeyEvent) {
    // A field's own undo only knows of typing, and would take that back in place of a later change.
    shortcut = @listener.press(KeyEvent { ..key, in_text_field: false }, commands) else return
    match shortcut {
      :undo => worksheet.undo_edit()
      :redo => worksheet.redo_edit()
    }
  }

  // A click or leaving a field ends an edit. That decides both what one Undo takes back, and when
  // the frequency that the detail was stepped to can lapse.
  <div
    role="presentation"
    on.keydown={press(event)}
    on.click={worksheet.end_edit()}
    on.focusout={worksheet.end_edit()}
  >
    <TopBar/>
    if worksheet.is_unreadable {
      <p class="alert warning" role="alert">
        "The worksheet saved in this browser couldn't be read, so this is the example."
      </p>
    }
    <main>
      <Inputs/>
      <div class="results">
        match worksheet.interpreted {
          :ready(station) => <Results station={station}/>
          :lacking(missing) => <Unfinished missing={missing}/>
        }
      </div>
    </main>
    <dialog.ConfirmDialog/>
    <toasts.ToastList/>
    <tooltips.Tooltips/>
  </div>
}

view Results(station: Station) {
  live unfinished = notices.unfinished(worksheet.typed)
  live slips = notices.slips(worksheet.typed)

  <AdvicePanel station={station} rows={worksheet.rows}/>
  if @unfinished is some(notice) { <p class="caution">{notice}</p> }
  for notice in @slips { <p class="caution slip">{notice}</p> }
  <div class="workings" class.many-levels={station.levels.size > 4}>
    <div class="overview">
      <DutyGrid station={station} rows={worksheet.rows} inflow={worksheet.inflow}/>
      if selection.row is some(row) {
        <Sketch
          station={station}
          row={row}
          level={selection.column}
          hertz={detail_frequency.hertz}
        />
      }
    </div>
    if selection.row is some(row) {
      <DetailPanel
        station={station}
        rows={worksheet.rows}
        row={row}
        level={selection.column}
        hertz={detail_frequency.hertz}
        inflow={worksheet.inflow}
      />
    }
  </div>
}
