import ../sheet/entries { pipe_entries, pipe_from }
import ../sheet/sheet { TypedPipe }
import ../worksheet
import ./entry_table { EntryTable }
import ./number_field { NumberField }

pub view PipesForm() {
  <h3>"The main"</h3>
  <p class="note">
    "The pipes that all pumps share, laid end to end. Give the inner diameter and Darcy's friction "
    "factor. Fittings is the sum of the loss coefficients of bends, valves and the outlet, and may be blank."
  </p>
  <PipeTable
    noun="pipe"
    pipes={worksheet.typed.main}
    on.change={worksheet.change(it => it.main = copy value)}
  />
  <hr/>
  <NumberField
    kind={:min_speed}
    text={worksheet.typed.min_speed}
    on.change={worksheet.change(it => it.min_speed = copy value)}
  />
  <p class="note">
    "A cell warns if sewage is slower than this in the main, or in a running pump's own pipes."
  </p>
}

pub view PipeTable(noun: Str, pipes: List<TypedPipe>, on.change: List<TypedPipe>) {
  <EntryTable
    noun={noun}
    kinds={pipe_entries}
    rows={pipes.map(pipe => pipe.cells())}
    on.change={on.change(value.map(pipe_from))}
  />
}
