// Stretches of inputs that have an allowed error of their own.
import ./domain { Input }
import ./fraction { Fraction }
import ./span { Span }

pub data Zone { inputs: Span, allowed_error: Fraction }
  where 0 <= inputs.first, inputs.last < 1 << 16

// There may be thousands of zones, so the one that holds at each input is worked out just once.
pub type Zones {
  pub readonly given: List<Zone>,
  loosest_first: List<Zone>,
  // For each input, an index in loosest_first, or its size if there's no zone.
  tightest: List<u32>,
}
  claim @tightest.size == 1 << 16
  claim every input, index in @tightest { is_tightest(@given, input, @loosest_first.get(index)) }

// Of the zones that have an input, none allows less than this one. It's none if there aren't any.
spec fn is_tightest(zones: [Zone], input: Int, found: Zone?) -> Bool {
  tightest = found else return every zone in zones { not zone.inputs.has(input) }
  zones.has(tightest) and tightest.inputs.has(input) and every zone in zones {
    if zone.inputs.has(input) {
      not zone.allowed_error.value().is_below(tightest.allowed_error.value())
    }
  }
}

pub fn Zones.new(take given: List<Zone>) -> Zones {
  claim result.given == old given

  var loosest_first = copy given
  loosest_first.sort_with((a, b) => b.allowed_error.is_below(a.allowed_error))

  // Each zone overwrites the looser ones.
  var tightest = List.filled(1 << 16, u32(given.size))
  for index, zone in loosest_first {
    tightest[zone.inputs.first..zone.inputs.last + 1].fill(u32(index))
  }

  Zones { given, loosest_first, tightest }
}

// Where zones overlap, the smallest error holds.
pub fn Zones.at(self, input: Input) -> read Zone? {
  claim is_tightest(@given, input, result)

  @loosest_first.get(@tightest[input])
}
