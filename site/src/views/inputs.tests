import test_tabs { css, open_tab }
import ../page_helpers { flows_in, problems_on }

with test_tabs

test "a longer main gives less flow, and is still there after a reload" {
  tab = open_tab("/")
  tab.click("Pipes")
  tab.type("Length of pipe 2", "4000")
  expect flows_in(tab, 1)[0] == "379.7"
  tab.reload()
  expect flows_in(tab, 1)[0] == "379.7"
}

test "a half-filled pipe holds the table back until it's finished or removed" {
  tab = open_tab("/")
  tab.click("Pipes")
  tab.click("Add pipe")
  expect flows_in(tab, 1)[0] == "427.4" and problems_on(tab).is_empty()
  tab.type("Length of pipe 4", "1.250")
  expect problems_on(tab) == ["Row 4: Length must be from 0.1 to 100000, with at most 2 decimals."]
  tab.type("Length of pipe 4", "1250")
  expect problems_on(tab) == ["Row 4: Diameter is missing."]
  expect tab.is_visible("No duty table yet")
  tab.click("Levels")
  tab.click("Go to Pipes")
  tab.click("Remove pipe 4")
  expect flows_in(tab, 1)[0] == "427.4"
}

test "levels become columns, from the lowest up" {
  tab = open_tab("/")
  tab.click("Levels")
  tab.click("Remove level 2")
  tab.click("Remove level 2")
  tab.click("Add level")
  tab.type("Name of level 3", "Deep")
  tab.type("Level of level 3", "-20,5")
  expect tab.texts(css(".duties th"))
    == ["Pumps", "Deep −20.50 m", "Stop −4.20 m", "Overflow −1.20 m"]
  expect flows_in(tab, 1) == ["Can't lift", "427.4", "471.5"]
}

test "a lower discharge does what a higher wet well would" {
  tab = open_tab("/")
  tab.click("Levels")
  tab.type("Discharge level", "")
  expect tab.is_visible("Give the level that the main discharges at.")
  tab.type("Discharge level", "3")
  expect flows_in(tab, 1)[0] == "440.2"
}

test "without a settling speed there's no table, and a button leads to it" {
  tab = open_tab("/")
  tab.click("Pipes")
  tab.type("Settles below", "")
  tab.click("Pumps")
  expect tab.texts(css(".results :is(h2, p, button)"))
    == ["No duty table yet", "Give the speed below which sewage settles.", "Go to Pipes"]
}

test "without a level there's no table, and a button leads to the levels" {
  tab = open_tab("/")
  tab.click("Levels")
  for _ in 0..4 { tab.click("Remove level 1") }
  tab.click("Pumps")
  expect tab.texts(css(".results :is(h2, p, button)"))
    == ["No duty table yet", "Give at least one water level in the wet well.", "Go to Levels"]
}
