import test_tabs { BrowserTab, css, open_tab }
import ../page_helpers { costs, flows_in, give_drive, headlines, upload }

with test_tabs

fn pick(tab: BrowserTab, item: Str) {
  tab.click("More")
  tab.click(item)
}

fn exported_lines(tab: BrowserTab, marks: Str) -> List<Text> {
  pick(tab, "Export CSV with decimal {marks}")
  text = tab.downloads().reversed()[0].text().replace("\"", "")
  text.lines().map(line => Text(line))
}

// The pipe loses 10 m at 100 m³/h, so 30 - Q/10 = 15 + Q²/1000, and Q is 82.29.
test "a station is typed in from nothing" {
  tab = open_tab("/")
  pick(tab, "New station")
  tab.type("Flow of reading 1", "250")
  tab.type("Head of reading 1", "5")
  tab.type("Flow of reading 2", "0")
  tab.type("Head of reading 2", "30")
  tab.click("Go to Pipes")
  tab.type("Length of pipe 1", "2509,6")
  tab.type("Diameter of pipe 1", "200")
  tab.type("Friction of pipe 1", "0,02")
  tab.click("Go to Levels")
  tab.type("Level of level 1", "-6")
  tab.type("Discharge level", "9")
  expect flows_in(tab, 1) == ["82.2"]

  // It lifts 21.77 m at the usual 65%.
  pick(tab, "Export CSV with decimal points")
  expect tab.downloads()[0].text().replace("\"", "").contains("82.2,0.0913,0.72,estimated")
}

test "work is only replaced after asking, and that can be undone" {
  tab = open_tab("/")
  tab.type("Station name", "Noord")
  pick(tab, "New station")
  tab.press("escape")
  expect tab.value("Station name") == "Noord"
  pick(tab, "Load the example")
  tab.click("Replace")
  expect tab.value("Station name") == example().name
  tab.click("Undo")
  expect tab.value("Station name") == "Noord"
}

test "a saved file opens in another browser" {
  tab = open_tab("/")
  tab.type("Station name", "Noord")
  tab.click("P1 available")
  tab.click("Save to file")
  saved = tab.downloads()[0]
  expect saved.name == "Noord.json"
  other = open_tab("/", browser: "other")
  upload(other, saved.name, saved.body)
  expect other.value("Station name") == "Noord" and flows_in(other, 1)[0] == "406.7"
}

// This is the station that's typed in from nothing above.
const saved_before_drives = `{"name":"Oud","pumps":[{"name":"P1","is_available":true,"readings":[`
  + `{"flow":"250","head":"5","power":""},{"flow":"0","head":"30","power":""}],"efficiency":"65",`
  + `"branch":[]}],"main":[{"name":"","length":"2509,6","diameter":"200","friction":"0,02",`
  + `"fittings":""}],"levels":[{"name":"","height":"-6"}],"discharge":"9","min_speed":"0.70",`
  + `"inflow":"50"}`

test "a worksheet that was saved before there were drives opens with none" {
  tab = open_tab("/")
  if each(false, true) {
    tab.store(:unsent, "worksheet", saved_before_drives)
    tab.reload()
  } else {
    upload(tab, "Oud.json", saved_before_drives.bytes)
  }

  expect tab.value("Lowest frequency") == "" and tab.count(css(".problem, .caution")) == 0
  expect headlines(tab) == ["Run P1", "Not covered"]
  expect costs(tab)[..2] == ["82.2", "≈0.0913"]
}

test "a file that isn't a worksheet changes nothing" {
  tab = open_tab("/")
  upload(tab, "other.json", `{"name": "Something else"}`.bytes)
  expect tab.is_visible("other.json isn't a worksheet that this page saved.")
  expect tab.value("Station name") == example().name
}

test "the table is exported with a line for each cell" {
  lines = exported_lines(open_tab("/"), "points")
  expect lines.size == 29
  expect lines[8] == "P2,Overflow,-1.20,,,,,Beyond readings"
  expect lines[9] == "P3,Stop,-4.20,278.6,0.0457,0.61,measured,Settles"
}

test "decimal commas come with semicolons" {
  expect exported_lines(open_tab("/"), "commas")[13]
    == "P1 + P2;Stop;-4,20;534,9;0,0868;1,18;measured;"
}

test "an unnamed station's files are called Pump station, and names keep their points" {
  tab = open_tab("/")
  tab.type("Station name", "")
  tab.type("Pump name", "P1.a")
  tab.click("Levels")
  tab.type("Name of level 1", "L.W.")
  tab.click("Save to file")
  expect exported_lines(tab, "commas")[1] == "P1.a;L.W.;-4,20;427,4;0,0600;0,94;measured;"
  expect tab.downloads().map(file => file.name) == ["Pump station.json", "Pump station.csv"]
}

test "with a drive, each line ends with the setting that its cell adds" {
  tab = open_tab("/")
  give_drive(tab, "P1")
  tab.type("Power of reading 5", "")
  tab.type("Expected inflow", "380")
  lines = exported_lines(tab, "points")
  expect lines.size == 29 and lines.all(line => line.split(',').list().size == 12)
  expect lines[0].ends_with(
    ",Remark,Slowed frequency (Hz),Slowed flow (m³/h),Slowed energy (kWh/m³),Slowed power"
  )
  expect lines[4] == "P1,Overflow,-1.20,471.5,0.0597,1.04,estimated,,43,384.5,0.0429,measured"
  expect lines[8] == "P2,Overflow,-1.20,,,,,Beyond readings,,,,"
  expect exported_lines(tab, "commas")[4].ends_with(";43;384,5;0,0429;measured")
  tab.type("Expected inflow", "")
  expect exported_lines(tab, "points")[4] == "P1,Overflow,-1.20,471.5,0.0597,1.04,estimated,,,,,"
}

test "a drive that's mistyped, or on a pump that's off, adds no columns" {
  tab = open_tab("/")
  lowest = each("29", "50", "42.5", "40 Hz", "30")
  give_drive(tab, "P1", lowest: lowest)
  if lowest == "30" { tab.click("P1 available") }
  expect exported_lines(tab, "points").all(line => line.split(',').list().size == 8)
}
