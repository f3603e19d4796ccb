// A segment as the search sees it: it starts at a place in the working range, and not at an input.
import ./device { Shift }
import ./domain { Domain, Place }
import ./lookup { Segment }

pub data Piece { place: Place, shift: Shift }

// The place just after the piece's last, which may be beyond the working range.
pub fn Piece.end(self) -> Int { @place + (1 << @shift) }

pub fn Piece.to_segment(self, domain: Domain) -> Segment {
  Segment { start: domain.first + @place, shift: @shift }
}
