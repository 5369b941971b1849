// The worksheet that's open, which is saved in the browser, and what follows from it.
import storage
import extra/undo
import ./rules/duty_table { Row, duty_table }
import ./sheet/example { example }
import ./sheet/interpret { inflow_of, interpret, unfinished_levels }
import ./sheet/sheet { Sheet }

live store = storage.slot("worksheet", example(), area: :unsent, on.outside_change: forget_steps())

var history = undo.History<Sheet>.new()

// While a step is open, changes join it, so that a typed number is undone as a whole.
var is_step_open = false

pub live is_mid_edit = @is_step_open
pub live can_undo = @history.can_undo()
pub live can_redo = @history.can_redo()
pub live is_unreadable = @store.is_unreadable

pub live typed = @store.value
pub live inflow = inflow_of(@typed)
pub live levels_without_height = unfinished_levels(@typed.levels)
pub live interpreted = interpret(@typed)
pub live rows: List<Row> = if @interpreted is :ready(station) { duty_table(station) } else { [] }

pub fn change(make_change: fn(edit Sheet)) {
  var changed = copy @typed
  make_change(edit changed)
  if changed == @typed { return }
  if not @is_step_open { @history.record(@typed) }
  @is_step_open = true
  @store.set(changed)
}

pub fn replace_with(replacement: Sheet) {
  end_step()
  if replacement != @typed { @history.record(@typed) }
  @store.set(replacement)
}

pub fn end_step() { @is_step_open = false }

pub fn step_back() {
  end_step()
  var earlier = copy @typed
  if @history.undo(edit earlier) { @store.set(earlier) }
}

pub fn step_forward() {
  end_step()
  var later = copy @typed
  if @history.redo(edit later) { @store.set(later) }
}

fn forget_steps() {
  end_step()
  @history.clear()
}
