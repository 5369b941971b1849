import random
import test_tabs { css, open_blank_tab, open_tab }
import ../page_helpers { flows_in, store_sheet, unfold_pump }
import ../sheet/example { example }
import ../sheet/quantity { Amount, Quantity }
import ../sheet/sheet { TypedLevel, TypedPipe, TypedReading }

with test_tabs

// The new reading continues the line through the two before it.
test "pasting a further reading fills a cell that was beyond them" {
  tab = open_tab("/")
  tab.click("Edit P2")
  tab.paste("Flow of reading 4", "450\t13,7\t26,8\r\n600\t9,6\t28\r\n")
  expect tab.value("Head of reading 5") == "9,6" and not tab.is_visible("Head of reading 6")
  expect flows_in(tab, 2)[3] == "454.2"
}

test "a shorter paste keeps the old last rows, and a narrower one the old powers" {
  tab = open_tab("/")
  tab.paste("Flow of reading 1", "0\t24\n200\t20.5\n400\t16")
  expect [3, 4, 5].map(row => tab.value("Flow of reading {row}")) == ["400", "450", "550"]
  expect tab.value("Power of reading 3") == "23.6"
  expect flows_in(tab, 1)[0] == "424.7" and tab.count(css(".problem, .caution")) == 0
}

test "a block that doesn't fit isn't pasted at all" {
  tab = open_tab("/")
  tab.paste("Head of reading 1", "0\t30\t18")
  expect tab.is_visible("Those cells don't fit from here, so nothing was pasted.")
  expect tab.value("Head of reading 1") == "24.0"
  tab.click("Levels")
  tab.paste("Level of level 1", "-1\n".repeat(13))
  expect flows_in(tab, 1).size == 4
  tab.paste("Level of level 1", "-1\n".repeat(12))
  expect flows_in(tab, 1).size == 12 and tab.is_disabled("Add level")
}

test "a new row is ready to type in" {
  tab = open_tab("/")
  tab.click("Add reading")
  expect tab.is_focused("Flow of reading 6")
}

test "a friction can be read back without the focus" {
  set_time_limit(2m)
  tab = open_tab("/")
  tab.resize(each(1400, 390), 900)
  for (field, friction) in [
    ("own pipe 1", "0.01855"), ("pipe 2", "0.0185"), ("pipe 2", "0.01855"),
  ] {
    if field == "pipe 2" { tab.click("Pipes") } else { unfold_pump(tab, "P1") }
    tab.type("Friction of {field}", friction)
    tab.press("tab")
    expect not tab.overflows_horizontally("Friction of {field}")
    expect not tab.overflows_horizontally(css("html, .entries"))
  }
}

test "a friction of four decimals is used as it's typed" {
  tab = open_tab("/")
  tab.click("Pipes")
  tab.type("Friction of pipe 2", "0.0185")
  expect flows_in(tab, 1)[0] == "434.2"
}

// A valid number with all of its decimals. It's at either end of its range, or anywhere between.
fn draw_number(edit rng: random.Rng, kind: Quantity) -> Text {
  (low, high) = (kind.low.units, kind.high.units)
  number = Amount.units([low, high, low + rng.below(high - low)][rng.below(3)])
  F64(number).to_fixed(kind.places).replace(".", [".", ","][rng.below(2)])
}

test "every valid number shows whole in its field, on any screen" {
  set_time_limit(2m)
  width = each(320, 390, 768, 1024, 1400)
  var rng = random.new(width), sheet = example()
  sheet.main = List.filled_by(8, _ => TypedPipe {
    length: draw_number(edit rng, :length),
    diameter: draw_number(edit rng, :diameter),
    friction: draw_number(edit rng, :friction),
    fittings: draw_number(edit rng, :fittings),
  })

  sheet.pumps[0].branch = sheet.main[..2]
  sheet.pumps[0].readings = List.filled_by(8, _ => TypedReading {
    flow: draw_number(edit rng, :flow),
    head: draw_number(edit rng, :head),
    power: draw_number(edit rng, :power),
  })

  sheet.levels = List.filled_by(4, _ => TypedLevel { height: draw_number(edit rng, :level) })
  sheet.discharge = draw_number(edit rng, :discharge)
  sheet.inflow = draw_number(edit rng, :inflow)

  tab = open_blank_tab()
  tab.resize(width, 900)
  if width < 1024 { tab.add_touch_screen() }
  tab.visit("/")
  store_sheet(tab, sheet)
  unfold_pump(tab, "P1")
  for form in ["Pipes", "Levels", "Pumps"] {
    tab.click(form)
    expect not tab.overflows_horizontally(css(".entries input:not(.name), .number-field input"))
    expect not tab.overflows_horizontally(css("html, .inputs, .entries td"))
  }
}
