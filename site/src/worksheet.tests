import test_tabs { css, open_tab }

with test_tabs

test "typing in one field is one edit to undo, and each click is another" {
  tab = open_tab("/")
  for text in ["4", "45", "450"] { tab.type("Expected inflow", text) }
  tab.type("Station name", "Gemaal Noord")
  tab.click("Remove reading 1")
  tab.click("Remove reading 1")
  tab.click("Undo")
  expect tab.value("Flow of reading 1") == "150"
  tab.press("ctrl+z")
  expect tab.value("Flow of reading 1") == "0" and tab.value("Station name") == "Gemaal Noord"
  tab.click("Undo")
  expect tab.value("Expected inflow") == "450"
  tab.click("Undo")
  expect tab.value("Expected inflow") == "400" and tab.is_disabled("Undo")
  tab.click("Redo")
  expect tab.value("Expected inflow") == "450"
  tab.click("P1 available")
  expect tab.is_disabled("Redo")
}

test "Ctrl+Z takes back a paste, and leaves what was typed before it" {
  tab = open_tab("/")
  tab.type("Station name", "Noord")
  tab.paste("Flow of reading 1", "1\t30\t18\n100\t25\t20")
  tab.press("ctrl+z")
  expect (tab.value("Head of reading 2"), tab.value("Station name")) == ("22.0", "Noord")
}

test "wherever the focus is, the keys undo and redo just the last change, of any kind" {
  set_time_limit(2m)
  tab = open_tab("/")
  tab.type("Station name", "Noord")
  before = tab.stored(:unsent, "worksheet")
  match each(0..4) {
    0 => tab.type("Power of reading 1", "18")
    1 => tab.paste("Flow of reading 1", "1\t30")
    2 => tab.click("Remove reading 5")
    else => tab.click("P2 available")
  }

  after = tab.stored(:unsent, "worksheet")
  expect after != before
  tab.focus(each("Head of reading 1", "Expected inflow", "At water level", "Add pump"))
  for redo in ["ctrl+shift+z", "ctrl+y"] {
    tab.press("ctrl+z")
    expect tab.stored(:unsent, "worksheet") == before
    tab.press(redo)
    expect tab.stored(:unsent, "worksheet") == after
  }
}

test "two tabs share the worksheet, and neither can undo the other's work" {
  (first, second) = (open_tab("/"), open_tab("/"))
  first.click("P2 available")
  second.click("P3 available")
  expect first.texts(css(".duties .tags")) == ["P1"]
  expect first.is_disabled("Undo")
}

test "a saved worksheet that can't be read is reported" {
  tab = open_tab("/")
  tab.store(:unsent, "worksheet", "[1, 2")
  tab.reload()
  expect tab.is_visible(
    "The worksheet saved in this browser couldn't be read, so this is the example."
  )
}
