// Stretches of inputs that have an allowed error of their own.
import ./domain { Input }
import ./fraction { Fraction }
import ./span { Span }

pub data Zone { inputs: Span, allowed_error: Fraction }
  where 0 <= inputs.first, inputs.last < 1 << 16

// There may be thousands of zones, so the one that holds at each input is worked out just once.
pub type Zones {
  pub readonly given: List<Zone>,
  loosest_first: List<Zone>,
  // For each input, an index in loosest_first, or its size if there's no zone.
  tightest: List<u32>,
}
  claim @tightest.size == 1 << 16
  claim every input, index in @tightest { is_tightest(@given, input, @loosest_first.get(index)) }

// Of the zones that have an input, none allows less than this one. It's none if there aren't any.
spec fn is_tightest(zones: [Zone], input: Int, found: Zone?) -> Bool {
  tightest = found else return every zone in zones { not zone.inputs.has(input) }
  zones.has(tightest) and tightest.inputs.has(input) and every zone in zones {
    if zone.inputs.has(input) {
      not zone.allowed_error.value().is_below(tightest.allowed_error.value())
    }
  }
}

pub fn Zones.new(take given: List<Zone>) -> Zones {
  claim result.given == old given

  loosest_first = sorted_by_error(given)

  // Each zone overwrites the looser ones.
  var tightest = List.filled(1 << 16, u32(given.size))
  for index, zone in loosest_first {
    invariant tightest.size == 1 << 16
    invariant every input, found in tightest { is_last_with(loosest_first, index, input, found) }

    tightest[zone.inputs.first..zone.inputs.last + 1].fill(u32(index))
  }

  Zones { given, loosest_first, tightest }
}

fn sorted_by_error(zones: [Zone]) -> List<Zone> {
  claim result.size == zones.size
  claim every zone in result { zones.has(zone) }
  claim every zone in zones { result.has(zone) }
  claim every later in 0..result.size {
    every earlier in 0..later {
      not result[earlier].allowed_error.value().is_below(result[later].allowed_error.value())
    }
  }

  var sorted = copy zones
  sorted.sort_with((a, b) => b.allowed_error.is_below(a.allowed_error))
  proof permutation_has_same_items(sorted, zones)

  // The sort is only proved right if any two errors can be multiplied, and no type says that.
  for i in 1..sorted.size {
    if sorted[i - 1].allowed_error.is_below(sorted[i].allowed_error) { panic("they were sorted") }
  }

  sorted
}

// Whether this is the index of the last zone before `end` that has the input, or the number of
// zones if none has.
spec fn is_last_with(zones: [Zone], end: Int, input: Int, found: Int) -> Bool {
  (found == zones.size
      or (found < end and zones.get(found) is some(zone) and zone.inputs.has(input)))
    and every index, zone in zones {
      if index < end and zone.inputs.has(input) { index <= found < end }
    }
}

// Where zones overlap, the smallest error holds.
pub fn Zones.at(self, input: Input) -> read Zone? {
  claim is_tightest(@given, input, result)

  @loosest_first.get(@tightest[input])
}
