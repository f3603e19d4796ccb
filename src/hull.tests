import random

type Shape = noise | arch | bowl | stairs

fn height_at(shape: Shape, input: Int, edit rng: random.Rng) -> Height {
  match shape {
    :noise => rng.below(1 << 33) / 2 - rng.below(1 << 32)
    :arch => -(input - 20_000).pow(2) + rng.below(3)
    :bowl => (input - 300).pow(2)
    :stairs => input * 7 / 31
  }
}

test "the least rise is the one that checking each input gives" {
  var rng = random.new(1)
  (shape, size) = (each(Shape.all), each(66, 128, 129, 1000, 1 << 16))
  floor = List.filled_by(size, input => height_at(shape, input, edit rng))
  hull = Hull(floor)
  for _ in 0..200 {
    segment = Segment { start: rng.below(size - min_span - 1), shift: 7 + rng.below(10) }
    (start, step) = (segment.start, 1 << segment.shift)
    left = height_at(shape, max(start - rng.below(99), 0), edit rng)
    bias = [0, step / 2 - 1, step / 2, step - 1][rng.below(4)]
    last = min(segment.end(), size) - 1

    rises = List.filled_by(
      last - start,
      index => ((floor[start + 1 + index] - left) * step - bias).ceil_div(1 + index),
    )
    expect hull.least_rise(Line { segment, left, bias: u16(bias) }, last) == rises.max()
  }
}
