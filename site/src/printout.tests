// The page in its print styles, in a window that's as wide as the paper between its margins.
import random
import test_tabs { BrowserTab, css }
import ./page_helpers { headlines, losses, open_with }
import ./sheet/example { example }
import ./sheet/sheet { Sheet, TypedLevel, TypedReading, max_levels }

with test_tabs

// In pixels, for upright A4 with margins of 1 cm.
const a4_width = 718

fn printed(sheet: Sheet, width: Int) -> BrowserTab {
  tab = open_with(sheet)
  tab.resize(width, 1047)
  tab.set_printing(true)
  tab
}

// Each column is on the paper, in its own panel and under no other, and holds all of its text.
fn expect_columns(tab: BrowserTab, levels: Int) {
  headings = tab.bounding_boxes(css(".duties th"))
  expect headings.size == levels + 1
  (panel, detail) = (tab.bounding_box(css(".overview .panel")), tab.bounding_box(css(".detail")))
  for heading in headings {
    expect not heading.overlaps(detail)
    expect panel.x <= heading.x and heading.x + heading.width <= panel.x + panel.width
  }

  expect not tab.overflows_horizontally(css("html, .duties, .duties :is(th, td), .duty, .added"))
}

fn expect_whole(tab: BrowserTab, selector: Str, text: Str) {
  expect tab.texts(css(selector)) == [text]
  expect not tab.overflows_horizontally(css(selector))
}

fn kortenoord(levels: Int) -> Sheet {
  Sheet {
    ..example(),
    name: "Rioolgemaal Nieuwerkerk aan den IJssel, Kortenoord-West (capaciteitstoets 2027)",
    levels: List.filled_by(levels, i => TypedLevel {
      name: "Regenweerinschakelpeil {i + 1}",
      height: (-4.2 + 0.25 * F64(i)).to_fixed(2),
    }),
  }
}

test "levels with long names all have their columns on A4" {
  set_time_limit(2m)
  levels = each(4, 12)
  expect_columns(printed(kortenoord(levels), a4_width), levels)
}

test "the station's name and the advice's level are printed whole" {
  set_time_limit(2m)
  sheet = kortenoord(4)
  tab = printed(sheet, a4_width)
  expect_whole(tab, ".top-bar .paper-only", sheet.name)
  expect_whole(tab, ".advice .paper-only", "Regenweerinschakelpeil 1, −4.20 m")
  expect not tab.is_visible(css(".screen-only"))
  tab.set_printing(false)
  expect tab.is_visible(css(".screen-only")) and not tab.is_visible(css(".paper-only"))
}

// It's a short name, a long word or many words.
fn draw_name(edit rng: random.Rng) -> Text {
  ["W", "Overstort "][rng.below(2)].repeat([1, 12, 90][rng.below(3)]) + "Z"
}

// Vast pumps on a vast main make the figures wide.
fn enlarge(edit sheet: Sheet) {
  for edit pipe in sheet.main { pipe.diameter = "5000" }
  for edit pump in sheet.pumps {
    pump.branch = []
    pump.readings = [
      TypedReading { flow: "0", head: "500" },
      TypedReading { flow: "50000", head: "0" },
    ]
  }
}

// Every pump runs past its last reading at every level, alone or in company. An enlarged station
// needs a larger reading, to keep its figures wide.
fn cut_short(edit sheet: Sheet, is_enlarged: Bool) {
  (flow, head) = if is_enlarged { ("50000", "400") } else { ("100", "16.8") }
  for edit pump in sheet.pumps {
    pump.readings.truncate(2)
    pump.readings[1].flow = flow
    pump.readings[1].head = head
  }

  sheet.inflow = "150"
}

fn expect_nothing_lost(levels: Int, has_drives: Bool = false, is_barely_tested: Bool = false) {
  var rng = random.new(levels), sheet = kortenoord(levels)
  sheet.name = draw_name(edit rng)
  for edit level in sheet.levels { level.name = draw_name(edit rng) }
  for edit pump in sheet.pumps { pump.name = draw_name(edit rng) }
  for edit pipe in sheet.main { pipe.name = draw_name(edit rng) }
  is_enlarged = levels % 4 == 0
  if is_enlarged { enlarge(edit sheet) }
  if is_barely_tested { cut_short(edit sheet, is_enlarged) }
  if has_drives {
    for edit pump in sheet.pumps { pump.lowest_frequency = "30" }
  }

  // These are for margins of 2 cm, 1 cm and none.
  tab = printed(sheet, a4_width)
  expect (tab.count(css(".added")) > 0) == has_drives
  if is_barely_tested {
    expect tab.count(css(".at-least")) == 7 * levels
    expect headlines(tab)[0].ends_with(" is enough.")
    expect losses(tab).count(it => it.ends_with("beyond its readings")) == 3
  }

  for width in [642, a4_width, 794] {
    tab.resize(width, 1047)
    expect_columns(tab, levels)
    expect not tab.overflows_horizontally(css(".top-bar, .panel, .advice > div"))
    expect_whole(tab, ".top-bar .paper-only", sheet.name)
    expect_whole(tab, ".advice .paper-only", "{sheet.levels[0].name}, −4.20 m")
  }
}

test "whatever the names and however many levels, nothing is lost from the printout" {
  set_time_limit(3m)
  expect_nothing_lost(each(1..=max_levels))
}

test "nor is anything lost with drives, whose settings the cells add" {
  set_time_limit(3m)
  expect_nothing_lost(each(1, 3, 4, 5, 11, max_levels), has_drives: true)
}

test "nor with at-least flows, in the table, the advice and the loss test" {
  set_time_limit(3m)
  expect_nothing_lost(each(1, 3, 4, 5, max_levels), is_barely_tested: true)
}
