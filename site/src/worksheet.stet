// The worksheet that's open, which is saved in the browser, and what follows from it.
import storage
import extra/undo
import ./rules/duty_table { Row, duty_table }
import ./sheet/example { example }
import ./sheet/interpret { inflow_of, interpret, unfinished_levels }
import ./sheet/sheet { Sheet }

live store = storage.slot("worksheet", example(), area: :unsent, on.outside_change: forget_edits())

var history = undo.History<Sheet>.new()

// An edit is a run of changes, such as the keys of one number. It's undone as a whole, and the
// detail's frequency waits for it to end before lapsing (see detail_frequency.stet).
pub var is_mid_edit = false

pub live can_undo = @history.can_undo()
pub live can_redo = @history.can_redo()
pub live is_unreadable = @store.is_unreadable

pub live typed = @store.value
pub live inflow = inflow_of(@typed)
pub live levels_without_height = unfinished_levels(@typed.levels)
pub live interpreted = interpret(@typed)
pub live rows: List<Row> = if @interpreted is :ready(station) { duty_table(station) } else { [] }

pub fn change(make_change: fn(edit Sheet)) {
  var changed = copy @typed
  make_change(edit changed)
  if changed == @typed { return }
  if not @is_mid_edit { @history.record(@typed) }
  @is_mid_edit = true
  @store.set(changed)
}

pub fn replace_with(replacement: Sheet) {
  end_edit()
  if replacement != @typed { @history.record(@typed) }
  @store.set(replacement)
}

pub fn end_edit() { @is_mid_edit = false }

pub fn undo_edit() {
  end_edit()
  var earlier = copy @typed
  if @history.undo(edit earlier) { @store.set(earlier) }
}

pub fn redo_edit() {
  end_edit()
  var later = copy @typed
  if @history.redo(edit later) { @store.set(later) }
}

fn forget_edits() {
  end_edit()
  @history.clear()
}
