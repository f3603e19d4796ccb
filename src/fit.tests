import ./corridor { all_for }
import ./device { Rounding }
import ./samples { goes_with, job_for, polynomial, through, zone, zoned }

type Small = Int where 0 <= it <= 3

test "the right entries are just those that the device can use" (
  heights: [i8; 3],
  error: u8,
  rounding: Rounding,
  start: Small,
  shift: Small,
) {
  curve = through(3, "0,{heights[0]} 4,{heights[1]} 7,{heights[2]}")
  job = job_for(curve, "{error / 8}.5", width: 8, rounding)
  corridor = try all_for(job).first_where(corridor => corridor.storage is :signed8)
  piece = Piece { place: start * 2 + 1, shift }
  left = corridor.windows[piece.place].high
  found = right_entries(corridor, piece, left)

  for right in -128..=127 {
    var works = goes_with(curve, left, right)
    for input in piece.place..min(piece.end(), 8) {
      window = corridor.windows[input]
      output = job.device.interpolate(left, right, input - piece.place, shift)
      if not (output is some(value) and window.low <= value <= window.high) { works = false }
    }

    expect works == (found is :fits(range) and range.has(right))
  }
}

test "a long piece doesn't miss a narrow window among wide ones, wherever it is" (
  heights: [i8; 2],
  pinned: u8,
  start: Start,
  rounding: Rounding,
) {
  curve = through(8, "0,{heights[0]}/4 99,40 255,{heights[1]}/4")
  job = zoned(job_for(curve, "90", rounding: rounding), [zone(pinned, pinned, "2")])
  corridor = try all_for(job).first_where(corridor => corridor.storage is :signed8)
  piece = Piece { place: start, shift: each(7, 8) }
  left = corridor.windows[start].best
  found = right_entries(corridor, piece, left)

  for right in -128..=127 {
    var works = true
    for input in start..min(piece.end(), 256) {
      output = try job.device.interpolate(left, right, input - start, piece.shift)
      window = corridor.windows[input]
      if not (window.low <= output <= window.high) { works = false }
    }

    expect works == (found is :fits(range) and range.has(right))
  }
}

test "a piece with one input can rise by the whole width" {
  corridor = all_for(job_for(polynomial(3, "0 1/7"), "1", width: 8))[0]
  expect right_entries(corridor, Piece { place: 7, shift: 2 }, 0)
    == :fits(Span { first: 0, last: 127 })
}

type Start = Int where 0 <= it < 64

test "no piece fits once a shorter one is blocked" (
  heights: [i8; 3],
  error: Small,
  rounding: Rounding,
  start: Start,
) {
  curve = through(6, "0,{heights[0]}/4 37,{heights[1]}/4 63,{heights[2]}/4")
  for corridor in all_for(job_for(curve, "{error}.5", width: each(8, 32), rounding)) {
    for left in corridor.windows[start].low..=corridor.windows[start].high {
      var is_blocked = false
      for shift in 0..=6 {
        fit = right_entries(corridor, Piece { place: start, shift }, left)
        expect not (is_blocked and fit is :fits(_))
        if fit is :blocked { is_blocked = true }
      }
    }
  }
}
