// Which way a run of values goes, whether they're a curve's or a table's outputs.

// Values that are rising or falling may have level stretches too. A table's output may fall only if
// its curve ever does, and the same goes for rising.
pub table Direction | ever_rises: Bool | ever_falls: Bool {
  level             | false            | false
  rising            | true             | false
  falling           | false            | true
  turning           | true             | true
}

pub table of(ever_rises: Bool, ever_falls: Bool) -> Direction {
  false | false => :level
  true  | false => :rising
  false | true  => :falling
  true  | true  => :turning
}

// What the steps to a curve's named values have to keep to. A level curve's may go either way.
pub fn Direction.at_steps(self) -> Direction {
  if self is :level { :turning } else { self }
}
