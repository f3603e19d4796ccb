// Works out where a piece may end, for the search. None of this is proved, since `verify` checks
// each table that comes of it.
import ./corridor { Corridor }
import ./device { Entry }
import ./hull { Line }
import ./piece { Piece }
import ./span { Span }

// Whether a piece can be drawn from a given entry.
pub type Fit =
  | fits(Span)  // These are the entries that it may end at.
  | near_miss   // A longer piece might still fit, since it has finer slopes to choose from.
  | blocked     // No longer piece fits either.

// The offset of the last input in a piece, which may reach past the inputs.
pub fn last_offset_in(corridor: Corridor, piece: Piece) -> Int {
  min(piece.end(), corridor.windows.size) - 1 - piece.place
}

// Given the entry at a piece's start, returns the entries at its end that keep each input between
// them in its window, with no overflow, and that don't go against the curve's direction.
pub fn right_entries(corridor: Corridor, piece: Piece, left: Entry) -> Fit {
  var (low, high) = safe_rises(corridor, piece, left) else return :blocked
  step = 1 << piece.shift
  bias = corridor.device.bias(piece.shift)

  last_offset = last_offset_in(corridor, piece)
  if last_offset > hull.min_span {
    last = piece.place + last_offset
    low = max(low, corridor.floor.least_rise(Line { piece, left, bias: u16(bias) }, last))

    // The ceiling is a floor for the negated outputs. A shift rounds down, so negating its result
    // takes another bias: -((product + bias) >> shift) is (-product + step - 1 - bias) >> shift.
    upside_down = Line { piece, left: -left, bias: u16(step - 1 - bias) }
    high = min(high, -corridor.ceiling.least_rise(upside_down, last))
  } else {
    // The last offset limits the rise most, so starting there saves most of the divisions.
    for turn in 0..last_offset {
      offset = if turn == 0 { last_offset } else { turn }
      window = corridor.windows[piece.place + offset]
      least_product = (window.low - left) * step - bias
      greatest_product = (window.high - left + 1) * step - 1 - bias
      if low * offset < least_product { low = least_product.ceil_div(offset) }
      if high * offset > greatest_product { high = greatest_product.floor_div(offset) }
      if low > high { break }
    }
  }

  // Rounding the two limits to whole rises can part them by one, but not by more.
  if low > high {
    return if low - high == 1 { :near_miss } else { :blocked }
  }

  :fits(Span { first: left + low, last: left + high })
}

// Returns the lowest and highest rise across a piece, whatever the windows inside it.
fn safe_rises(corridor: Corridor, piece: Piece, left: Entry) -> (Int, Int)? {
  (device, storage, direction) = (corridor.device, corridor.storage, corridor.direction)
  _ = try device.fit((1 << piece.shift) - 1)

  // The right entry has to fit its type and the width, and the rise has to fit the width too.
  var low = max(max(storage.lowest, device.lowest()) - left, device.lowest())
  var high = min(min(storage.highest, device.highest()) - left, device.highest())

  // The product is largest at the last offset.
  last_offset = last_offset_in(corridor, piece)
  (least, greatest) = (device.lowest(), device.highest() - device.bias(piece.shift))
  if low * last_offset < least { low = least / last_offset }
  if high * last_offset > greatest { high = greatest / last_offset }

  (if direction.ever_falls { low } else { 0 }, if direction.ever_rises { high } else { 0 })
}
