// A small table of fields, with a button to add a row and one to remove each.
import fields
import icons { Icon }
import extra/data_table
import extra/data_table/clipboard_text
import widgets/toasts
import ../sheet/entries { Cells, Entry, blank_row, pasted, problem_at, problems }
import ./number_field { keyboard_for }

data Line { at: Size }
pub Line is fields.Fields

// An entry's column has its position as its field.
fn columns_for(kinds: [Entry]) -> List<data_table.Column> {
  var columns = List<data_table.Column>()
  for i, kind in kinds {
    unit = kind.quantity()?.unit else ""
    columns.push(data_table.column("{i}", "{kind.label()}\n{unit}", has_data: false))
  }

  columns.push(data_table.actions_column("Remove"))
  columns
}

// `noun` names a row, as in "P1 reading".
pub view EntryTable(
  noun: Str,
  kinds: List<Entry>,
  rows: List<Cells>,
  max_rows: Int = 200,
  on.change: List<Cells>,
) {
  live lines = List.filled_by(rows.size, at => Line { at })
  live columns = columns_for(kinds)
  live one_page = data_table.Query { page_size: max(rows.size, 1) }
  live table = data_table.table(@lines, line => "{line.at}", @columns, @one_page)

  fn set_cell(row: Size, column: Size, text: Str) {
    var changed = rows
    changed[row][column] = text
    on.change(changed)
  }

  fn id_of(row: Size, column: Size) -> HtmlName { "entry-{@table.id}-{row}-{column}" }

  fn add_row() {
    first_field = id_of(rows.size, 0)
    on.change(rows + [blank_row(kinds.size)])
    Window.focus(first_field)
  }

  // A single value is left for the browser to paste at the caret.
  fn paste(row: Size, column: Size, event: TextEvent) {
    if not event.text.has('\t') and not event.text.has('\n') { return }
    event.prevent_default()
    if pasted(rows, clipboard_text.read(event.text), row, column, max_rows) is some(changed) {
      on.change(changed)
    } else {
      toasts.show("Those cells don't fit from here, so nothing was pasted.", kind: :error)
    }
  }

  <div class="entry-table" tabindex="-1">
    if not rows.is_empty() {
      <data_table.Table table={@table} label="{noun}s" cards={false} class="entries">
        view cell(line, field) {
          row = rows.get(line.at) else return
          if field.to_int() is some(column) {
            <input
              id={id_of(line.at, column)}
              aria-label="{kinds[column].label()} of {noun} {line.at + 1}"
              aria-invalid={problem_at(kinds, row, column) is not none}
              class.name={kinds[column] is :name}
              style.--characters="{row[column].char_count()}"
              inputmode={keyboard_for(kinds[column].quantity())}
              autocomplete="off"
              value={row[column]}
              on.input={set_cell(line.at, column, value)}
              on.paste={paste(line.at, column, event)}
            />
          } else {
            <button
              class="ghost icon small"
              aria-label="Remove {noun} {line.at + 1}"
              on.click={on.change(rows[..line.at] + rows[line.at + 1..])}
            >
              <Icon name={icons.x}/>
            </button>
          }
        }
      </data_table.Table>
    }
    for problem in problems(kinds, rows) { <p class="problem">{problem}</p> }
    <button class="ghost small add" disabled={rows.size >= max_rows} on.click={add_row()}>
      <Icon name={icons.plus}/>"Add {noun}"
    </button>
  </div>
}
