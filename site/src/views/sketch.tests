import test_tabs { css, open_tab }
import ../page_helpers { add_pipe, cell_at, flows_in, number_in }

with test_tabs

test "the sketch shows the chosen pumps, the level and where silt gathers" {
  tab = open_tab("/")
  tab.click(cell_at(3, 1))
  expect tab.count(css(".running")) == 1 and tab.count(css(".running.pump-2")) == 1
  expect tab.texts(css(".surface, .outcome, .discharge")) == ["−4.20 m", "278.6 m³/h", "+3.80 m"]
  expect tab.texts(css(".sketch .speed")) == ["0.80 m/s", "0.61 m/s", "0.78 m/s"]
  expect tab.count(css(".silt")) == 1
  low_surface = number_in(tab, ".water", "y")
  tab.click(cell_at(3, 4))
  expect tab.count(css(".silt")) == 0 and number_in(tab, ".water", "y") < low_surface
}

test "nothing flows in the sketch where the flow isn't known" {
  tab = open_tab("/")
  expect tab.count(css(".stream")) == 4
  tab.click(cell_at(2, 4))
  expect tab.texts(css(".outcome")) == ["Beyond readings"] and tab.count(css(".stream")) == 0
}

test "the sketch gives the speeds of up to five pipes, and the detail those of any number" {
  tab = open_tab("/")
  tab.click("Pipes")
  for number in [4, 5] { add_pipe(tab, number) }
  expect flows_in(tab, 1)[0] == "426.7" and tab.count(css(".sketch .speed")) == 5
  add_pipe(tab, 6)
  expect flows_in(tab, 1)[0] == "426.3" and tab.count(css(".sketch .speed")) == 0
  speeds = tab.texts(css(".speeds li"))
  expect speeds.size == 7 and speeds[5] == "Pipe 6 0.94 m/s"
}
