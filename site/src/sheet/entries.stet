// Readings, pipes and levels are all typed into small tables, whose rows are lists of texts.
import ./interpret { has_wrong_power }
import ./quantity { Quantity }
import ./sheet { TypedLevel, TypedPipe, TypedReading }

pub type Cells = List<Text>

// What a column holds.
pub type Entry = name | needed(Quantity) | optional(Quantity)

pub fn Entry.quantity(self) -> Quantity? {
  match self {
    :name => none
    :needed(quantity) | :optional(quantity) => quantity
  }
}

pub fn Entry.label(self) -> Text { @quantity()?.label else "Name" }

// A row that's wholly blank is only waiting to be used, so nothing in it is wrong.
pub fn problem_at(entries: [Entry], row: Cells, column: Size) -> Text? {
  quantity = try entries[column].quantity()
  if row[column].is_blank() {
    is_missing = entries[column] is :needed(_) and row.any(cell => not cell.is_blank())
    return if is_missing { "{quantity.label} is missing." } else { none }
  }

  if quantity.parse(row[column]) is none { return quantity.rule() }
  if quantity is :power and has_wrong_power(reading_from(row)) {
    return "Power is too low for this flow and head. Check all three."
  }

  none
}

// Describes the first mistake in each row.
pub fn problems(entries: [Entry], rows: [Cells]) -> List<Text> {
  var found = List<Text>()
  for i, row in rows {
    for column in 0..entries.size {
      problem = problem_at(entries, row, column) else continue
      found.push("Row {i + 1}: {problem}")
      break
    }
  }

  found
}

// Lays a block of cells over the rows from one cell on, and adds rows as needed. Returns none if it
// doesn't fit, since pasting only some of it would lose the rest unseen.
pub fn pasted(rows: [Cells], block: [Cells], top: Size, left: Size, max_rows: Int) -> List<Cells>? {
  width = rows[top].size
  if top + block.size > max_rows or block.any(line => left + line.size > width) { return none }
  var changed: List<Cells> = rows
  for down, line in block {
    if top + down == changed.size { changed.push(blank_row(width)) }
    for across, text in line { changed[top + down][left + across] = text }
  }

  changed
}

pub fn blank_row(width: Size) -> Cells { List.filled(width, Text("")) }

pub const pipe_entries: List<Entry> = [
  :name, :needed(:length), :needed(:diameter), :needed(:friction), :optional(:fittings),
]

pub fn pipe_from(row: Cells) -> TypedPipe {
  TypedPipe { name: row[0], length: row[1], diameter: row[2], friction: row[3], fittings: row[4] }
}

pub const level_entries: List<Entry> = [:name, :needed(:level)]

pub fn level_from(row: Cells) -> TypedLevel { TypedLevel { name: row[0], height: row[1] } }

pub const reading_entries: List<Entry> = [:needed(:flow), :needed(:head), :optional(:power)]

pub fn reading_from(row: Cells) -> TypedReading {
  TypedReading { flow: row[0], head: row[1], power: row[2] }
}
