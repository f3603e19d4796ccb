// Finds the least rise that keeps a long piece on or above a floor, in far fewer steps than the
// piece has places. A line that clears the corners of the floor's convex hull clears all of it,
// and the one corner that needs the steepest line can be searched for.
import ./domain { Place }
import ./piece { Piece }

// The entries, and their negations, since a ceiling is a floor that's upside down.
pub type Height = Int where -(1 << 32) < it < 1 << 32

// A piece's last offset has to be above this. It's quicker to check each place of a shorter one.
pub const min_span = 1 << min_level
const min_level = 6

// Each level cuts the places into blocks of 2^level. A piece's places lie in two neighboring
// blocks of some level, and each place has the hull of all those from it to where the two meet.
pub type Hull { floor: List<Height>, levels: List<List<Corner>> }

// A hull is a linked list, which shares its tail with others. The last corner links to itself.
data Corner { next: u16, skip: u16 }

// A piece with its first entry, and what the device adds before it shifts.
pub data Line { piece: Piece, left: Height, bias: u16 }

pub fn Hull.new(take floor: List<Height>) -> Hull {
  level_count = max((floor.size - 1).bit_width() - min_level, 0)
  levels = List.filled_by(level_count, index => corners_of(floor, 1 << (min_level + index)))
  Hull { floor, levels }
}

fn corners_of(floor: [Height], block_size: Int) -> List<Corner> {
  var corners = List.filled(floor.size, Corner { next: 0, skip: 0 }), hull = List<Place>()
  for meeting in block_size..floor.size by 2 * block_size {
    hull.clear()
    for place in reverse meeting - block_size..meeting {
      corners[place] = add_corner(floor, place, edit hull)
    }

    hull.clear()
    for place in meeting..min(meeting + block_size, floor.size) {
      corners[place] = add_corner(floor, place, edit hull)
    }
  }

  corners
}

// Extends a hull to the next place, and drops the corners that no longer stand out.
fn add_corner(floor: [Height], place: Place, edit hull: List<Place>) -> Corner {
  while hull.size >= 2 {
    (near, far) = (hull[hull.size - 1], hull[hull.size - 2])
    (near_rise, far_rise) = (floor[near] - floor[place], floor[far] - floor[place])
    if near_rise * (far - place).abs() > far_rise * (near - place).abs() { break }
    _ = hull.pop()
  }

  // A skip clears the lowest bit of the corner's index, so a few skips cross any hull.
  index = hull.size
  hull.push(place)
  Corner { next: u16(hull[max(index - 1, 0)]), skip: u16(hull[index & (index - 1)]) }
}

// This goes by the places after the piece's start, up to and including `last`.
pub fn Hull.least_rise(self, line: Line, last: Place) -> Int {
  require last - line.piece.place > min_span

  first = line.piece.place + 1
  corners = @levels[(first ^ last).bit_width() - 1 - min_level]
  (early, late) = (@steepest(corners, first, line), @steepest(corners, last, line))
  place = if @is_steeper(early, late, line) { early } else { late }
  least_product = (@floor[place] - line.left) * (1 << line.piece.shift) - line.bias
  least_product.ceil_div(place - line.piece.place)
}

// Along a hull, the corners need ever steeper lines up to some point, and then ever flatter ones.
inline fn Hull.steepest(self, corners: [Corner], origin: Place, line: Line) -> Place {
  var place = origin
  while @is_steeper(corners[place].next, place, line) {
    Corner { next, skip } = corners[place]
    place = if @is_steeper(corners[skip].next, skip, line) { skip } else { next }
  }

  place
}

// Whether it takes a steeper line to clear the floor at `a` than at `b`. The bias is shifted down,
// because the other side could overflow if it were shifted up.
inline fn Hull.is_steeper(self, a: Place, b: Place, line: Line) -> Bool {
  start = line.piece.place
  (@floor[a] - line.left) * (b - start) - (@floor[b] - line.left) * (a - start)
    > (line.bias * (b - a)) >> line.piece.shift
}
