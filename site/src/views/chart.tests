import test_tabs { BrowserTab, css, open_tab }
import ../page_helpers { cell_at, give_drive, number_in }

with test_tabs

// Turns a place in the drawing back into m³/h and meters, for a head axis from 0 to 25 m.
fn read_off(x: F64, y: F64, last_flow: F64) -> Text {
  flow = (x - left) / (right - left) * last_flow
  head = (bottom - y) / (bottom - top) * 25.0
  "{flow.to_fixed(0)} at {head.to_fixed(1)}"
}

fn ends_of(tab: BrowserTab, line: Str, last_flow: F64) -> List<Text> {
  points = tab.attribute(css(line), "points") else ""
  numbers = points.replace(",", " ").split(' ').list().filter_map(word => word.to_float())
  [0, numbers.size - 2].map(at => read_off(numbers[at], numbers[at + 1], last_flow))
}

fn center_of(tab: BrowserTab, dot: Str, last_flow: F64) -> Text {
  read_off(number_in(tab, dot, "cx"), number_in(tab, dot, "cy"), last_flow)
}

// P1's riser loses 1.20 m at 550 m³/h, and the main loses 13.54 m at 600.
test "a curve is drawn from its first reading to its last, and meets the main's" {
  tab = open_tab("/")
  expect tab.texts(css(".flow-tick")) == ["0", "100", "200", "300", "400", "500", "600"]
  expect tab.texts(css(".head-tick")) == ["0", "5", "10", "15", "20", "25"]
  expect ends_of(tab, ".curve", 600.0) == ["0 at 24.0", "550 at 10.3"]
  expect center_of(tab, ".reading:last-of-type", 600.0) == "550 at 10.3"
  expect ends_of(tab, ".system", 600.0) == ["0 at 8.0", "600 at 21.5"]
  expect center_of(tab, ".meeting", 600.0) == "427 at 14.9"
  expect read_off(number_in(tab, ".inflow", "x1"), bottom, 600.0) == "400 at 0.0"
}

// P2's readings end at an outlet head of 12.89 m, where it gives 450 m³/h and P1 gives 483.5.
test "two pumps are drawn at one head, and their joint curve stops where the shorter one does" {
  tab = open_tab("/")
  tab.click(cell_at(4, 4))
  expect center_of(tab, ".share.pump-0", 1000.0) == "319 at 18.1"
  expect center_of(tab, ".share.pump-1", 1000.0) == "271 at 18.1"
  expect center_of(tab, ".meeting", 1000.0) == "590 at 18.1"
  expect ends_of(tab, ".pump-1 .curve", 1000.0) == ["0 at 23.0", "450 at 12.9"]
  expect ends_of(tab, ".joint", 1000.0) == ["934 at 12.9", "0 at 24.0"]
  expect ends_of(tab, ".system", 1000.0)[0] == "0 at 5.0"
}

test "a cell that's beyond the readings has curves, but no point" {
  tab = open_tab("/")
  tab.click(cell_at(2, 4))
  expect tab.count(css(".reading")) == 4 and tab.count(css(".meeting")) == 0
}

// At 40 Hz, P1's last reading is at 440 m³/h and 7.36 m, of which its riser loses 0.77.
test "a slowed curve ends at its moved readings, and the 50 Hz curve stays faintly" {
  tab = open_tab("/")
  give_drive(tab, "P1")
  tab.type("Frequency", "40")
  expect ends_of(tab, ".curve", 600.0) == ["0 at 15.4", "440 at 6.6"]
  expect ends_of(tab, ".faint", 600.0) == ["0 at 24.0", "550 at 10.3"]
  expect center_of(tab, ".meeting", 600.0) == "281 at 11.0"
  expect tab.texts(css(".key")) == ["P1 at 40 Hz", "At 50 Hz", "Lift and main"]
  tab.type("Frequency", "50")
  expect tab.count(css(".faint, .key-faint")) == 0
}

test "beside a slowed pump, one without a drive keeps its curve" {
  tab = open_tab("/")
  give_drive(tab, "P1")
  tab.click(cell_at(4, 1))
  tab.type("Frequency", "40")
  expect ends_of(tab, ".pump-1 .curve", 1000.0) == ["0 at 23.0", "450 at 12.9"]
  expect ends_of(tab, ".faint.key-joint", 1000.0) == ["934 at 12.9", "0 at 24.0"]
  expect tab.count(css(".faint")) == 2 and tab.count(css(".faint.pump-0")) == 1
}

fn expect_clear_figure(tab: BrowserTab, figure: Str) {
  expect tab.texts(css(".meeting-label")) == [figure]
  (label, line) = (tab.bounding_box(css(".meeting-label")), tab.bounding_box(css(".chart .inflow")))
  expect line.x + line.width < label.x or label.x + label.width < line.x
}

test "the inflow's line doesn't cross a slowed pick's flow" {
  set_time_limit(2m)
  tab = open_tab("/")
  give_drive(tab, "P1")
  tab.type("Expected inflow", "440")
  expect_clear_figure(tab, "442.2")
}

test "nor does it cross a flow that's just above it, the same or just below" {
  set_time_limit(2m)
  tab = open_tab("/")
  for inflow in ["380", "400", "427.4", "430", "460", "480"] {
    tab.type("Expected inflow", inflow)
    tab.click(cell_at(1, 1))
    expect_clear_figure(tab, "427.4")
  }
}

test "a flow that the inflow's line doesn't reach stays under its point" {
  tab = open_tab("/")
  tab.type("Expected inflow", each("", "300", "550", "700"))
  tab.click(cell_at(1, 1))
  expect number_in(tab, ".meeting-label", "x") == number_in(tab, ".meeting", "cx")
}

// The label takes 25.5 to each side of its center.
test "a flow keeps to its own side of the line, unless that's off the plot" {
  expect [199.0, 200.0, 201.0].map(x => clear_of(200.0, x, "442.2")) == [174.5, 225.5, 225.5]
  expect clear_of(380.0, 381.0, "442.2") == 354.5 and clear_of(40.0, 39.0, "442.2") == 65.5
}
