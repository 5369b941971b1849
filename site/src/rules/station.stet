// A station, with everything that's needed to work out its duty table.
import ./balance { System, max_pumps }
import ./combination { Combination }
import ./pipe { Pipeline }
import ./pump { Pump }
import ./units { Height, SlowHertz }

// `pump` is none while its readings are missing or wrong. It still has its rows in the table.
// `lowest_hertz` is none if it has no drive.
pub data Slot { name: Text, is_available: Bool, pump: Pump?, lowest_hertz: SlowHertz? = none }

// A water level in the wet well.
pub data Level { name: Text, height: Height }

// Solids settle below `min_speed`, which is in cm/s.
pub data Station {
  slots: List<Slot>,
  main: Pipeline,
  discharge: Height,
  levels: List<Level>,
  min_speed: Int,
} where slots.size <= max_pumps

pub fn Station.available(self) -> Combination {
  claim every pump in 0..max_pumps {
    result.has(pump) == (pump < @slots.size and @slots[pump].is_available)
  }

  Combination.where_true(@slots.map(slot => slot.is_available))
}

pub fn Station.system_at(self, level: Level) -> System {
  claim level.height + result.lift == @discharge and identical(result.main, @main)

  System { lift: @discharge - level.height, main: @main }
}

// Returns none if any of them lacks its readings.
pub fn Station.pumps_in(self, combination: Combination) -> List<Pump>? {
  claim (result is none)
    == any at in combination.positions() { at >= @slots.size or @slots[at].pump is none }
  claim if result is some(pumps) {
    pumps.size == combination.positions().size and every i, at in combination.positions() {
      at < @slots.size and identical(@slots[at].pump, some(pumps[i]))
    }
  }

  var pumps = List<Pump>()
  for position in combination.positions() {
    slot = try @slots.get(position)
    pumps.push(try slot.pump)
  }

  pumps
}

pub fn Station.name_of(self, combination: Combination) -> Text {
  combination.positions().map(position => @slots[position].name).join(" + ")
}
