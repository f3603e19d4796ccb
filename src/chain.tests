import ./corridor { all_for }
import ./samples { job_for, polynomial, through }
import ./verify { Job }

fn signed16(job: Job) -> Corridor {
  all_for(job).first_where(corridor => corridor.storage is :signed16) else panic("too wide")
}

test "entries stay on the curve if they can" {
  chain = try shortest(signed16(job_for(polynomial(8, "10 3"), "50")), _ => true)
  expect chain == Chain { pieces: [Piece { place: 0, shift: 8 }], entries: [10, 778] }
}

test "entries leave the curve if that saves a piece" {
  // The chord of this arch is 16 from its top, so its middle has to move up to 8, once rounded.
  arch = signed16(job_for(through(3, "0,0 4,16 7,0"), "8"))
  expect (try shortest(arch, _ => true)).entries == [7, 8]
}

test "a piece ends at a corner" {
  corner = signed16(job_for(through(4, "0,0 2,200 15,70"), "0"))
  chain = try shortest(corner, _ => true)
  expect chain.pieces == [Piece { place: 0, shift: 1 }, Piece { place: 2, shift: 4 }]
  expect chain.entries == [0, 200, 40]
  expect shortest(corner, piece => piece.shift == 2) is none
}

test "a narrow window is tried in full, and a wide one at its ends and its best" {
  expect entries_to_try(Window { low: -8, best: 0, high: 3 }) == List.filled_by(12, i => i - 8)
  wide = entries_to_try(Window { low: 0, best: 77, high: 1_000_000 })
  expect wide.size == 17 and wide.has(0) and wide.has(77) and wide.has(1_000_000)
}

test "the entries beside the best are tried too, as far as the window has them" {
  window = Window { low: 76, best: 77, high: 1077 }
  expect entries_to_try(window, Tries { spread: 2, beside: 2 }) == [76, 77, 78, 79, 577, 1077]
}

test "the leaders land on a corner by the bits of its input, and leave it in one piece" {
  corner = signed16(job_for(through(8, "0,0 37,74 255,-144"), "0"))
  chain = try from_leaders(corner)
  expect chain.pieces.map(piece => piece.shift) == [5, 2, 0, 8]
  expect chain.entries == [0, 64, 72, 74, -182]
}

test "the leaders try a long piece even though a shorter one's slopes are too coarse" {
  line = signed16(job_for(polynomial(6, "0 11/64"), "0.5"))
  expect fit.right_entries(line, Piece { place: 0, shift: 4 }, 0) == :near_miss
  expect (try from_leaders(line)).entries == [0, 11]
}

test "the leaders give up at a jump that overflows the width" {
  jump = through(2, "0,-100 1,-100 2,100 3,100")
  expect from_leaders(signed16(job_for(jump, "1", width: 8))) is none
}
