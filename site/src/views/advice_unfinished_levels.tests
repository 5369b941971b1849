// The advice is held back while a level is unfinished.
import random
import test_tabs { BrowserTab, css, open_tab }
import ../page_helpers { best_flows, cell_at, costs, headlines, losses }

with test_tabs

// The example's levels, with the pick's flow and the loss test at an inflow of 480.
table Mark | title: Str | height: Str | flow: Str | coverage: Str {
  stop     | "Stop"     | "-4.2"      | "534.9"   | "Not covered"
  start    | "Start"    | "-3,40"     | "492.7"   | "Still covered"
  high     | "High"     | "−2.4"      | "512.0"   | "Still covered"
  overflow | "Overflow" | " -1.2"     | "534.4"   | "Still covered"
}

const bad_heights = ["", " ", "-", "-3 m", "-501", "-1.2345"]

data Typing { mark: Mark, is_named: Bool = true, bad_height: Text? = none }

fn Typing.request(self) -> Text? {
  if (try @bad_height).is_blank() and not @is_named { return none }
  name: Text = if @is_named { @mark.title } else { "Level {Int(@mark) + 1}" }
  "Give a valid height for {name}."
}

fn expect_advice(tab: BrowserTab, levels: [Typing], chosen: Mark?) {
  requests = levels.filter_map(level => level.request())
  valid = levels.filter(level => level.bad_height is none).map(level => level.mark)
  if requests.is_empty() and not valid.is_empty() {
    mark = valid.first_where(it => it == chosen) else valid[0]
    expect costs(tab)[0] == mark.flow and headlines(tab)[1] == mark.coverage
  } else {
    expect tab.count(css(".recommendation, .loss-test")) == 0
  }

  expect tab.texts(css(".wanted-heights li")) == requests
}

test "a mistyped level doesn't turn Not covered into Still covered" {
  tab = open_tab("/")
  tab.type("Expected inflow", "480")
  tab.click("Levels")
  tab.type("Level of level 1", each("-4.2 m", ""))
  expect headlines(tab).is_empty() and losses(tab).is_empty()
  expect tab.texts(css(".advice .wanted-heights li")) == ["Give a valid height for Stop."]
  expect tab.texts(css(".duties th"))
    == ["Pumps", "Start −3.40 m", "High −2.40 m", "Overflow −1.20 m"]
  expect best_flows(tab) == ["492.7", "512.0", "534.4"]
  expect tab.texts(css(".detail h2")) == ["P1 + P3 at Start"]

  tab.type("Level of level 1", "-4.2")
  expect tab.value("At water level") == "Stop"
  expect headlines(tab) == ["Run P1 + P2", "Not covered"]
  expect costs(tab)[0] == "534.9"
  expect losses(tab)[1] == "Without P2: P1 + P3 is 3.2 m³/h short"
}

test "a new level holds the advice back from when it's begun until it has a height" {
  tab = open_tab("/")
  tab.type("At water level", "High, −2.40 m")
  tab.click("Levels")
  tab.click("Add level")
  before = tab.texts(css(".recommendation, .loss-test"))
  expect headlines(tab) == ["Run P1", "Still covered"] and costs(tab)[0] == "455.2"
  tab.type("Name of level 5", "Alarm")
  expect headlines(tab).is_empty()
  expect tab.texts(css(".advice .wanted-heights li")) == ["Give a valid height for Alarm."]
  tab.type("Level of level 5", "-1.80")
  expect tab.value("At water level") == "High"
  expect tab.texts(css(".recommendation, .loss-test")) == before
}

test "through any typing, there's advice just when no level is unfinished, at the right level" {
  set_time_limit(3m)
  seed = each(0..10)
  var rng = random.new(seed), levels = Mark.all.map(mark => Typing { mark })
  chosen = Mark.all.get(seed % 5)
  tab = open_tab("/")
  tab.type("Expected inflow", "480")
  tab.click("Levels")
  if chosen is some(mark) { tab.click(cell_at(1, Int(mark) + 1)) }

  // Each level is spoiled, and then each is put right.
  for is_spoiling in [true, false] {
    var order: List<Int> = [0, 1, 2, 3]
    rng.shuffle(edit order)
    for at in order {
      edit level = levels[at]
      level.is_named = rng.below(2) == 0
      level.bad_height = if is_spoiling { bad_heights[rng.below(bad_heights.size)] } else { none }
      tab.type("Name of level {at + 1}", if level.is_named { level.mark.title } else { "" })
      tab.type("Level of level {at + 1}", level.bad_height else level.mark.height)
      expect_advice(tab, levels, chosen)
    }
  }
}
