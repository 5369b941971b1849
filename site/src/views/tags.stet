import ../rules/combination { Combination }
import ../rules/station { Station }
import ../rules/units { Hertz }
import ../wording

pub view PumpTag(position: Int, name: Str) {
  <span class="tag pump-{position}">{name}</span>
}

// Given a frequency, it adds that to each pump that has a drive.
pub view PumpTags(station: Station, pumps: Combination, hertz: Hertz? = none) {
  <span class="tags">
    for i, position in pumps.positions() key position {
      if i > 0 { <span class="sr-only">" + "</span> }
      slot = station.slots[position]
      <PumpTag
        position={position}
        name={hertz.map(it => wording.pump_at(slot, it)) else slot.name}
      />
    }
  </span>
}
