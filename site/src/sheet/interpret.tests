import random
import ../rules/advice { advise }
import ../rules/duty_table { duty_table }
import ./example { example }

fn station_of(sheet: Sheet) -> Station {
  :ready(station) = interpret(sheet) else panic("the sheet should be complete")
  station
}

test "typed numbers are turned into the rules' units" {
  station = station_of(example())
  expect (station.discharge, station.min_speed) == (3_800_000, 70)
  expect station.main.pipes[1]
    == Pipe { name: "Polder main", length: 2400.0, diameter: 0.4, friction: 0.02, fittings: 6.0 }
  expect station.slots[0].pump?.curve.last()
    == Reading { flow: 550_000, head: 11_500_000, power: 27_200 }
  expect inflow_of(example()) == 400_000
}

test "a blank pipe is skipped, but an unfinished one stops the sums" {
  var sheet = example()
  sheet.main.push(TypedPipe {})
  expect station_of(sheet).main.pipes.size == 3
  sheet.pumps[0].branch[0].diameter = ""
  expect station_of(sheet).slots.map(slot => slot.pump is none) == [true, false, false]
  sheet.main[3].length = "50"
  expect interpret(sheet) is :lacking(:main)
  expect interpret(Sheet.blank()) is :lacking(:main)
}

test "a blank reading is skipped" {
  var sheet = example()
  sheet.pumps[0].readings[4] = TypedReading { head: " " }
  expect station_of(sheet).slots[0].pump?.curve.last().flow == 450_000
}

// Its curve sags, so a straight line past the middle reading would promise 82.2 m³/h. With that
// reading, 30 - 0.175Q = 15 + Q²/1000, and Q is 63.0.
fn sagging(middle: TypedReading) -> Sheet {
  readings: List<TypedReading> = [
    TypedReading { flow: "0", head: "30", power: "5" },
    middle,
    TypedReading { flow: "250", head: "5", power: "9" },
  ]
  Sheet {
    pumps: [TypedPump { name: "P1", readings }],
    main: [TypedPipe { length: "2509.6", diameter: "200", friction: "0.02" }],
    levels: [TypedLevel { height: "-6" }],
    discharge: "9",
  }
}

test "a mistyped power doesn't take its reading's flow and head with it" {
  sheet = sagging(TypedReading { flow: "80", head: "16", power: each("7,125", "7 kW", "0") })
  rows = duty_table(station_of(sheet))
  expect advise(rows, 0, 80_000) is :short(some(most)) and most.flow / 100 == 630
  expect rows[0].cells[0] is :running(duty) and duty.is_estimate()
}

test "an unfinished reading stops its pump's figures" {
  (flow, head) = each(("80", "16 m"), ("80", ""), ("80,125", "16"), ("", "16"), ("", ""))
  rows = duty_table(station_of(sagging(TypedReading { flow, head, power: "7" })))
  expect rows[0].cells == [:needs_data]
  expect advise(rows, 0, 80_000) is :unknown(none)
}

test "levels are sorted, and an unfinished one is left out" {
  var sheet = example()
  sheet.levels[1].height = "-"
  sheet.levels.push(TypedLevel { height: "-5" })
  expect station_of(sheet).levels.map(level => level.name)
    == ["Level 5", "Stop", "High", "Overflow"]
}

test "blank and repeated names are told apart" {
  expect distinct_names(["P2", " ", "P2 ", "A"], "P") == ["P2", "P2 (2)", "P2 (3)", "A"]
}

// A browser draws a run of spaces as one.
test "no two rows read the same, whatever the pumps are called" (seed: u32) {
  pieces = ["P1 ", "P2 ", "+ ", " ", "(2) ", "P1 + P2 ", "P1 plus P2 "]
  var rng = random.new(seed), sheet = example()
  sheet.pumps = List.filled_by(6, _ => TypedPump {
    name: List.filled_by(rng.below(4), _ => pieces[rng.below(pieces.size)]).join(""),
  })

  station = station_of(sheet)
  shown = duty_table(station).map(row => station.name_of(row.pumps).words().list().join(" "))
  expect Set.of(shown).size == 63
}

test "the most extreme numbers that can be typed still make a table" {
  var sheet = example()
  pipe = TypedPipe {
    length: each("0.1", "100000"),
    diameter: each("25", "5000"),
    friction: each("0.005", "0.2"),
  }

  readings: List<TypedReading> = [
    TypedReading { flow: "0", head: "500", power: "10000" },
    TypedReading { flow: each("0.01", "50000"), head: "0", power: "0.01" },
  ]
  sheet.pumps = List.filled(2, TypedPump {
    name: "",
    readings,
    branch: [pipe],
    lowest_frequency: each("", "30"),
  })

  sheet.main = [pipe]
  sheet.levels = [TypedLevel { height: "-500" }, TypedLevel { height: "500" }]
  sheet.discharge = each("-500", "500")
  expect duty_table(station_of(sheet)).size == 3
}
