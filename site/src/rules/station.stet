// A station, with everything that's needed to work out its duty table.
import ./balance { System, max_pumps }
import ./combination { Combination }
import ./curve { are_apart, are_moved }
import ./pipe { Pipeline }
import ./pump { Pump }
import ./units { Height, Hertz, SlowHertz, full_speed }

// `pump` is none while its readings, own pipes or efficiency are missing or wrong, and it still has
// its rows in the table. In what `Station.at` returns, it's also none if it can't be slowed that
// far. `lowest_hertz` is none if it has no drive.
pub data Slot { name: Text, is_available: Bool, pump: Pump?, lowest_hertz: SlowHertz? = none }

// A water level in the wet well.
pub data Level { name: Text, height: Height }

// Solids settle below `min_speed`, which is in cm/s.
pub data Station {
  slots: List<Slot>,
  main: Pipeline,
  discharge: Height,
  levels: List<Level>,
  min_speed: Int,
} where slots.size <= max_pumps

pub fn Station.available(self) -> Combination {
  claim every pump in 0..max_pumps {
    result.has(pump) == (pump < @slots.size and @slots[pump].is_available)
  }

  Combination.where_true(@slots.map(slot => slot.is_available))
}

pub fn Station.system_at(self, level: Level) -> System {
  claim level.height + result.lift == @discharge and identical(result.main, @main)

  System { lift: @discharge - level.height, main: @main }
}

// Returns none if any of their slots has no pump.
pub fn Station.pumps_in(self, combination: Combination) -> List<Pump>? {
  claim (result is none)
    == any at in combination.positions() { at >= @slots.size or @slots[at].pump is none }
  claim if result is some(pumps) {
    pumps.size == combination.positions().size and every i, at in combination.positions() {
      at < @slots.size and identical(@slots[at].pump, some(pumps[i]))
    }
  }

  var pumps = List<Pump>()
  for position in combination.positions() {
    slot = try @slots.get(position)
    pumps.push(try slot.pump)
  }

  pumps
}

// The lowest frequency that all of their drives allow. With no drive, it's full speed.
pub fn Station.lowest_hertz(self, combination: Combination) -> Hertz {
  claim every hertz: Hertz { (hertz >= result) == @is_setting(combination, hertz) }

  combination.positions().filter_map(at => @slots.get(at)?.lowest_hertz).max() else full_speed
}

pub fn Station.has_drive(self, combination: Combination) -> Bool {
  @lowest_hertz(combination) < full_speed
}

// Below 50 Hz, some pump has to have a drive, and none may be below its own lowest frequency.
pub spec fn Station.is_setting(self, combination: Combination, hertz: Hertz) -> Bool {
  hertz == 50
    or (any at in combination.positions() {
      at < @slots.size and @slots[at].lowest_hertz is not none
    }
      and every at in combination.positions() {
        if at < @slots.size and @slots[at].lowest_hertz is some(lowest) { lowest <= hertz }
      })
}

// The station with its drives at this frequency. A pump that can't go so slowly has no curve there.
pub fn Station.at(self, hertz: Hertz) -> Station {
  claim if hertz == 50 { identical(result, self) }
  claim identical(result, Station { ..self, slots: result.slots })
  claim result.slots.size == @slots.size
  claim if hertz < 50 {
    every i, slot in @slots { is_slot_at(result.slots[i], slot, hertz) }
  }

  if hertz == full_speed { return self }
  Station { ..self, slots: @slots.map(slot => Slot { ..slot, pump: slot.pump_at(hertz) }) }
}

fn Slot.pump_at(self, hertz: Hertz) -> Pump? {
  lowest = @lowest_hertz else return @pump
  if hertz < lowest { return none }
  pump = try @pump
  Pump { ..pump, curve: try pump.curve.slowed(hertz) }
}

// Only a pump with a drive changes, and then only its readings do.
spec fn is_slot_at(slow: Slot, slot: Slot, hertz: Hertz) -> Bool {
  lowest = slot.lowest_hertz else return identical(slow, slot)
  identical(slow, Slot { ..slot, pump: slow.pump }) and match slow.pump {
    some(moved) => hertz >= lowest
      and slot.pump is some(pump)
      and identical(moved, Pump { ..pump, curve: moved.curve })
      and are_moved(moved.curve.readings, pump.curve.readings, hertz)
    none => hertz < lowest or not (slot.pump is some(pump) and are_apart(pump.curve.readings))
  }
}

pub fn Station.name_of(self, combination: Combination) -> Text {
  combination.positions().map(position => @slots[position].name).join(" + ")
}
