// The worksheet that's open, which is saved in the browser, and what follows from it.
import storage
import ./rules/duty_table { Row, duty_table }
import ./sheet/example { example }
import ./sheet/interpret { inflow_of, interpret }
import ./sheet/sheet { Sheet }

live store = storage.slot("worksheet", example(), area: :unsent)

pub live typed = @store.value
pub live inflow = inflow_of(@typed)
pub live interpreted = interpret(@typed)
pub live rows: List<Row> = if @interpreted is :ready(station) { duty_table(station) } else { [] }

pub fn change(make_change: fn(edit Sheet)) {
  var changed = copy @typed
  make_change(edit changed)
  @store.set(changed)
}
