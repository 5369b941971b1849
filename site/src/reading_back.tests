// Helpers for the page tests. The figures that those expect were worked out apart from this
// program, in floating point, with the quadratic formula on each stretch of each curve.
import test_tabs { BrowserTab, css }

pub fn flows_in(tab: BrowserTab, row: Int) -> List<Text> {
  tab.texts(css(".duties tr:nth-child({row}) :is(.rate, .blank)"))
}

pub fn problems_on(tab: BrowserTab) -> List<Text> { tab.texts(css(".problem")) }

// Rows and levels count from 1.
pub fn cell_at(row: Int, level: Int) -> Text {
  css(".duties tr:nth-child({row}) td:nth-child({level + 1}) button")
}

pub fn number_in(tab: BrowserTab, selector: Str, attribute: Str) -> F64 {
  tab.attribute(css(selector), attribute)?.to_float() else panic("that attribute isn't a number")
}

pub fn give_drive(tab: BrowserTab, pump: Str, lowest: Str = "30") {
  if not tab.is_visible("Remove {pump}") { tab.click("Edit {pump}") }
  tab.type("Lowest frequency", lowest)
}

pub fn keep_first_readings(tab: BrowserTab, pump: Str, count: Int) {
  if not tab.is_visible("Remove {pump}") { tab.click("Edit {pump}") }
  while tab.is_visible("Remove reading {count + 1}") { tab.click("Remove reading {count + 1}") }
}
