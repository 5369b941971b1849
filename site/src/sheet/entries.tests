import ../notices
import ./example { example }
import ./interpret { interpret, pump_of }

// The forms judge a row apart from the results, so these check that the two agree.

test "a reading is marked just when it stops its pump or has its power left out" {
  row: Cells = [each("", "600", "6x"), each("", "9", "-1"), each("", "28", "7,125", "2.8")]
  var sheet = example()
  sheet.pumps[0].readings.push(reading_from(row))
  is_marked = not problems(reading_entries, [row]).is_empty()
  expect is_marked
    == (pump_of(sheet.pumps[0], "P1") is none or notices.unfinished(sheet) is not none)
}

test "a pipe is marked just when it stops the table" {
  row: Cells = [
    each("", "Spur"), each("", "50", "0"), each("", "300", "0.3"), each("", "0.02", "2"),
    each("", "1", "x"),
  ]
  var sheet = example()
  sheet.main.push(pipe_from(row))
  expect problems(pipe_entries, [row]).is_empty() == (interpret(sheet) is :ready(_))
}

test "a level that isn't blank has a column, or is said to be left out" {
  row: Cells = [each("", "Deep"), each("", "-5", "-")]
  var sheet = example()
  sheet.levels.push(level_from(row))
  :ready(station) = interpret(sheet) else panic("the other levels are enough")
  is_lost = station.levels.size < sheet.levels.size and row != blank_row(2)
  expect problems(level_entries, [row]).is_empty() == not is_lost
  if is_lost {
    expect notices.unfinished(sheet) == "Unfinished, and left out of these results: 1 level."
  } else {
    expect notices.unfinished(sheet) is none
  }
}
