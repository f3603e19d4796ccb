// Finds the least rise that keeps a long segment on or above a floor, in far fewer steps than the
// segment has inputs. A line that clears the corners of the floor's convex hull clears all of it,
// and the one corner that needs the steepest line can be searched for.
import ./domain { Input }
import ./lookup { Segment }

// The entries, and their negations, since a ceiling is a floor that's upside down.
pub type Height = Int where -(1 << 32) < it < 1 << 32

// A segment's last offset has to be above this. It's quicker to check each input of a shorter one.
pub const min_span = 1 << min_level
const min_level = 6

// Each level cuts the inputs into blocks of 2^level. A segment's inputs lie in two neighboring
// blocks of some level, and each input has the hull of all those from it to where the two meet.
pub type Hull { floor: List<Height>, levels: List<List<Corner>> }

// A hull is a linked list, which shares its tail with others. The last corner links to itself.
data Corner { next: u16, skip: u16 }

// A segment with its first entry, and what the device adds before it shifts.
pub data Line { segment: Segment, left: Height, bias: u16 }

pub fn Hull.new(take floor: List<Height>) -> Hull {
  level_count = max((floor.size - 1).bit_width() - min_level, 0)
  levels = List.filled_by(level_count, index => corners_of(floor, 1 << (min_level + index)))
  Hull { floor, levels }
}

fn corners_of(floor: [Height], block_size: Int) -> List<Corner> {
  var corners = List.filled(floor.size, Corner { next: 0, skip: 0 }), hull = List<Input>()
  for meeting in block_size..floor.size by 2 * block_size {
    hull.clear()
    for input in reverse meeting - block_size..meeting {
      corners[input] = add_corner(floor, input, edit hull)
    }

    hull.clear()
    for input in meeting..min(meeting + block_size, floor.size) {
      corners[input] = add_corner(floor, input, edit hull)
    }
  }

  corners
}

// Extends a hull to the next input, and drops the corners that no longer stand out.
fn add_corner(floor: [Height], input: Input, edit hull: List<Input>) -> Corner {
  while hull.size >= 2 {
    (near, far) = (hull[hull.size - 1], hull[hull.size - 2])
    (near_rise, far_rise) = (floor[near] - floor[input], floor[far] - floor[input])
    if near_rise * (far - input).abs() > far_rise * (near - input).abs() { break }
    _ = hull.pop()
  }

  // A skip clears the lowest bit of the corner's index, so a few skips cross any hull.
  index = hull.size
  hull.push(input)
  Corner { next: u16(hull[max(index - 1, 0)]), skip: u16(hull[index & (index - 1)]) }
}

// This goes by the inputs after the segment's start, up to and including `last`.
pub fn Hull.least_rise(self, line: Line, last: Input) -> Int {
  require last - line.segment.start > min_span

  first = line.segment.start + 1
  corners = @levels[(first ^ last).bit_width() - 1 - min_level]
  (early, late) = (@steepest(corners, first, line), @steepest(corners, last, line))
  input = if @is_steeper(early, late, line) { early } else { late }
  least_product = (@floor[input] - line.left) * (1 << line.segment.shift) - line.bias
  least_product.ceil_div(input - line.segment.start)
}

// Along a hull, the corners need ever steeper lines up to some point, and then ever flatter ones.
inline fn Hull.steepest(self, corners: [Corner], origin: Input, line: Line) -> Input {
  var input = origin
  while @is_steeper(corners[input].next, input, line) {
    Corner { next, skip } = corners[input]
    input = if @is_steeper(corners[skip].next, skip, line) { skip } else { next }
  }

  input
}

// Whether it takes a steeper line to clear the floor at `a` than at `b`. The bias is shifted down,
// because the other side could overflow if it were shifted up.
inline fn Hull.is_steeper(self, a: Input, b: Input, line: Line) -> Bool {
  start = line.segment.start
  (@floor[a] - line.left) * (b - start) - (@floor[b] - line.left) * (a - start)
    > (line.bias * (b - a)) >> line.segment.shift
}
