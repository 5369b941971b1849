// Sets of pumps, which are known by their positions in the station.
import ./balance { max_pumps }

const set_count = 1 << max_pumps

pub type Position = Int where 0 <= it < max_pumps
type Bits = Int where 0 <= it < set_count

pub type Combination { bits: Bits }

pub fn Combination.where_true(flags: [Bool]) -> Combination {
  claim every pump: Position { result.has(pump) == (pump < flags.size and flags[pump]) }

  var found = Combination { bits: 0 }
  for next in 0..max_pumps {
    if flags.get(next) == true { found = found.plus(next) }
  }

  found
}

pub fn Combination.has(self, pump: Position) -> Bool { (@bits & (1 << pump)) != 0 }

fn Combination.plus(self, added: Position) -> Combination {
  claim every pump: Position { result.has(pump) == (@has(pump) or pump == added) }

  Combination { bits: @bits | (1 << added) }
}

pub fn Combination.positions(self) -> List<Position> {
  claim result.size <= max_pumps
  claim every pump: Position {
    result.count(it => it == pump) == if @has(pump) { 1 } else { 0 }
  }

  var found = List<Position>()
  for next in 0..max_pumps {
    invariant every pump: Position {
      found.count(it => it == pump) == if pump < next and @has(pump) { 1 } else { 0 }
    }

    if @has(next) { found.push(next) }
  }

  found
}

pub fn Combination.size(self) -> Int {
  claim result == range_list(0, max_pumps).count(pump => @has(pump))

  @bits.count_ones()
}

// Whether this has at least one pump, and none but those in `whole`.
pub fn Combination.is_part_of(self, whole: Combination) -> Bool {
  claim result
    == (any pump in 0..max_pumps { @has(pump) } and every pump in 0..max_pumps {
      if @has(pump) { whole.has(pump) }
    })

  @bits != 0 and (@bits & whole.bits) == @bits
}

// Every way to run one or more of these pumps, from the fewest pumps to the most.
pub fn Combination.parts(self) -> List<Combination> {
  claim every wanted: Combination {
    result.count(it => it == wanted) == if wanted.is_part_of(self) { 1 } else { 0 }
  }

  var found = List<Combination>()
  for bits in 0..set_count {
    invariant every wanted: Combination {
      found.count(it => it == wanted)
        == if wanted.bits < bits and wanted.is_part_of(self) { 1 } else { 0 }
    }

    candidate = Combination { bits }
    if candidate.is_part_of(self) { found.push(candidate) }
  }

  found.sort_by(it => it.size())
  found
}

// The same pumps can't be listed twice in two different forms.
pub proof fn is_known_by_its_pumps(a: Combination, b: Combination) {
  require every pump in 0..max_pumps { a.has(pump) == b.has(pump) }
  claim a == b
}
