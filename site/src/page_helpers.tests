// What the page tests share: ways to set a page up, and then ways to read it back. The figures that
// those tests expect were worked out apart from this program, in floating point, with the quadratic
// formula on each stretch of each curve.
import json
import test_tabs { BrowserTab, css, open_tab }
import ./sheet/sheet { Sheet }

pub fn open_with(sheet: Sheet, browser: Str = "tab") -> BrowserTab {
  tab = open_tab("/", browser: browser)
  store_sheet(tab, sheet)
  tab
}

// The page takes it up at once, as if another tab had saved it.
pub fn store_sheet(tab: BrowserTab, sheet: Sheet) {
  tab.store(:unsent, "worksheet", json.encode(sheet))
}

// Chooses this file with the Open button.
pub fn upload(tab: BrowserTab, name: Str, contents: [u8]) {
  tab.add_file(name, "application/json", contents)
  tab.type(css("input[type=file]"), name)
}

// Clicking a pump that's already unfolded would fold it again.
pub fn unfold_pump(tab: BrowserTab, pump: Str) {
  if not tab.is_visible("Remove {pump}") { tab.click("Edit {pump}") }
}

pub fn give_drive(tab: BrowserTab, pump: Str, lowest: Str = "30") {
  unfold_pump(tab, pump)
  tab.type("Lowest frequency", lowest)
}

pub fn keep_first_readings(tab: BrowserTab, pump: Str, count: Int) {
  unfold_pump(tab, pump)
  while tab.is_visible("Remove reading {count + 1}") { tab.click("Remove reading {count + 1}") }
}

// Adds a short, wide pipe to the main. `number` is the row that it gets.
pub fn add_pipe(tab: BrowserTab, number: Int) {
  tab.click("Add pipe")
  for (column, text) in [("Length", "10"), ("Diameter", "400"), ("Friction", "0.02")] {
    tab.type("{column} of pipe {number}", text)
  }
}

// Rows and levels count from 1.
pub fn cell_at(row: Int, level: Int) -> Text {
  css(".duties tr:nth-child({row}) td:nth-child({level + 1}) button")
}

pub fn cell_text(tab: BrowserTab, row: Int, level: Int) -> Text {
  tab.texts(cell_at(row, level)).join("")
}

pub fn flows_in(tab: BrowserTab, row: Int) -> List<Text> {
  tab.texts(css(".duties tr:nth-child({row}) :is(.rate, .blank)"))
}

// The flows that are marked "Most economical" at 50 Hz, from the lowest level up.
pub fn best_flows(tab: BrowserTab) -> List<Text> { tab.texts(css(".best .rate")) }

// The recommendation's headline, and then the loss test's.
pub fn headlines(tab: BrowserTab) -> List<Text> { tab.texts(css(".headline")) }

// Its heading and its sentences, without the note of what's left out.
pub fn recommendation(tab: BrowserTab) -> List<Text> {
  tab.texts(css(".recommendation :is(h2, p):not(.note)"))
}

// The pick's flow, its energy, its hours a day and its kWh a day.
pub fn costs(tab: BrowserTab) -> List<Text> { tab.texts(css(".costs b")) }

pub fn rivals(tab: BrowserTab) -> List<Text> { tab.texts(css(".advice .rival")) }
pub fn losses(tab: BrowserTab) -> List<Text> { tab.texts(css(".losses li")) }
pub fn problems_on(tab: BrowserTab) -> List<Text> { tab.texts(css(".problem")) }

pub fn detail_title(tab: BrowserTab) -> Text { tab.texts(css(".detail h2")).join("") }
pub fn detail_hertz(tab: BrowserTab) -> Text { tab.texts(css(".hertz")).join("") }
pub fn detail_cautions(tab: BrowserTab) -> List<Text> { tab.texts(css(".detail .caution")) }

// The flow or the remark that the sketch gives for the detail's setting.
pub fn sketched_outcome(tab: BrowserTab) -> Text { tab.texts(css(".outcome")).join("") }

pub fn number_in(tab: BrowserTab, selector: Str, attribute: Str) -> F64 {
  tab.attribute(css(selector), attribute)?.to_float() else panic("that attribute isn't a number")
}
