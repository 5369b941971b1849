// The worksheet, just as it was typed. Keeping the text means that a half-finished sheet can be
// saved, and that nothing is ever changed behind the engineer's back.
import json { Json }
import ../rules/balance { max_pumps }

// Each level is a column, which is worked out again at every keystroke.
pub const max_levels = 12

pub data TypedReading is Json { flow: Text = "", head: Text = "", power: Text = "" }

pub data TypedPipe is Json {
  name: Text = "",
  length: Text = "",
  diameter: Text = "",
  friction: Text = "",
  fittings: Text = "",
}

pub data TypedLevel is Json { name: Text = "", height: Text = "" }

pub data TypedPump is Json {
  name: Text,
  is_available: Bool = true,
  readings: List<TypedReading> = [TypedReading {}, TypedReading {}, TypedReading {}],
  efficiency: Text = "65",
  branch: List<TypedPipe> = [],
  lowest_frequency: Text = "",
}

pub data Sheet is Json {
  name: Text = "",
  pumps: List<TypedPump>,
  main: List<TypedPipe>,
  levels: List<TypedLevel>,
  discharge: Text = "",
  min_speed: Text = "0.70",
  inflow: Text = "",
} where pumps.size <= max_pumps and levels.size <= max_levels

pub fn Sheet.blank() -> Sheet {
  Sheet { pumps: [TypedPump { name: "P1" }], main: [TypedPipe {}], levels: [TypedLevel {}] }
}

// The pump gets the first free name of P1, P2 and so on.
pub fn Sheet.add_pump(edit self, pump: TypedPump) {
  require @pumps.size < max_pumps

  var number = 1
  while @pumps.any(other => other.name == "P{number}") { number += 1 }
  @pumps.push(TypedPump { ..pump, name: "P{number}" })
}

pub fn TypedReading.cells(self) -> List<Text> { [@flow, @head, @power] }
pub fn TypedPipe.cells(self) -> List<Text> { [@name, @length, @diameter, @friction, @fittings] }
pub fn TypedLevel.cells(self) -> List<Text> { [@name, @height] }

// A row that's wholly blank is only waiting to be used.
pub fn TypedReading.is_blank(self) -> Bool {
  @flow.is_blank() and @head.is_blank() and @power.is_blank()
}

pub fn TypedLevel.is_blank(self) -> Bool { @name.is_blank() and @height.is_blank() }

pub fn TypedPipe.is_blank(self) -> Bool {
  @name.is_blank()
    and @length.is_blank()
    and @diameter.is_blank()
    and @friction.is_blank()
    and @fittings.is_blank()
}
