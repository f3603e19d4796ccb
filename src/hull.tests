import random

type Shape = noise | arch | bowl | stairs

fn height_at(shape: Shape, place: Int, edit rng: random.Rng) -> Height {
  match shape {
    :noise => rng.below(1 << 33) / 2 - rng.below(1 << 32)
    :arch => -(place - 20_000).pow(2) + rng.below(3)
    :bowl => (place - 300).pow(2)
    :stairs => place * 7 / 31
  }
}

test "the least rise is the one that checking each input gives" {
  var rng = random.new(1)
  (shape, size) = (each(Shape.all), each(66, 128, 129, 1000, 1 << 16))
  floor = List.filled_by(size, place => height_at(shape, place, edit rng))
  hull = Hull(floor)
  for _ in 0..200 {
    piece = Piece { place: rng.below(size - min_span - 1), shift: 7 + rng.below(10) }
    (start, step) = (piece.place, 1 << piece.shift)
    left = height_at(shape, max(start - rng.below(99), 0), edit rng)
    bias = [0, step / 2 - 1, step / 2, step - 1][rng.below(4)]
    last = min(piece.end(), size) - 1

    rises = List.filled_by(
      last - start,
      index => ((floor[start + 1 + index] - left) * step - bias).ceil_div(1 + index),
    )
    expect hull.least_rise(Line { piece, left, bias: u16(bias) }, last) == rises.max()
  }
}
