import ../rules/combination { Combination }
import ../rules/station { Station }

pub view PumpTag(position: Int, name: Str) {
  <span class="tag pump-{position}">{name}</span>
}

pub view PumpTags(station: Station, pumps: Combination) {
  <span class="tags">
    for i, position in pumps.positions() key position {
      if i > 0 { <span class="sr-only">" + "</span> }
      <PumpTag position={position} name={station.slots[position].name}/>
    }
  </span>
}
