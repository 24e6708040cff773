// What the cutter asks for: a cloth, the pieces to cut from it, and where their points must fall.
import ./geometry { Edge, Margin, Patch, Point }

pub type Positive = Int where it > 0
pub type Count = Int where 1 <= it <= 999

// The cloth lies right side up. x runs along it from its cut end, and y across from its top edge.
pub data Cloth {
  width: Positive,
  is_two_way: Bool = false,        // It looks the same from either end.
  is_reversible: Bool = false,     // It looks the same on both sides.
  repeat_along: Positive? = none,  // With none, the design doesn't change in that direction.
  repeat_across: Positive? = none,
  top_border: Margin? = none,  // The depth of the strip along that edge, if the edge is scalloped.
  bottom_border: Margin? = none,
  flaws: List<Patch> = [],
}

pub fn Cloth.has_border(self) -> Bool { @top_border is not none or @bottom_border is not none }

// The two corners that lie on a scalloped edge, as their positions in the piece's outline.
pub data Hem { first: Size, second: Size } where first != second

// The end of the cloth that a laid piece's arrow points to.
pub type Way = bolt | cut_end

// A pattern piece, in the coordinates of its own drawing. For a pair, that's the left one.
pub data Piece {
  name: Text,
  shape: Patch,  // The seam line, with the seam allowance as its margin.
  grain: Edge,
  count: Count,  // For a pair, this counts pairs.
  is_pair: Bool,
  is_crosswise: Bool = false,  // Its arrow runs round the body, and not up or down it.
  hem: Hem? = none,
  arrow: Way? = none,  // With none, each copy may point whichever way the cloth permits.
}
  where grain.from != grain.to
    and if hem is some(ends) { max(ends.first, ends.second) < shape.corners.size }

// Returns how much of the piece's allowance lies past the edge of the cloth, and so isn't cut.
pub fn Piece.overhang(self) -> Margin {
  if @hem is none { 0 } else { @shape.margin }
}

// A point on every copy of a piece, or of one hand of a pair.
pub data SeamPoint {
  name: Text,   // This is for messages, as in `sleeve.left.cap`.
  piece: Size,  // This is its position in the job's list.
  is_right: Bool,
  point: Point,
}

pub data Match { first: SeamPoint, second: SeamPoint }

// A match that closes a ring may miss by 0.1 mm along the cloth, and by as much across it.
pub const ring_tolerance = 10

// The point falls at the same place in the repeat as a spot of the cloth. With none, a direction is
// free.
pub data Motif { point: SeamPoint, along: Int?, across: Int? }

pub data Job {
  cloth: Cloth,
  pieces: List<Piece>,
  matches: List<Match> = [],
  motifs: List<Motif> = [],
}
  where (every seam in matches {
    seam.first.is_on_one_of(pieces) and seam.second.is_on_one_of(pieces) and seam.joins_two(pieces)
  })
    and every motif in motifs {
      motif.point.is_on_one_of(pieces) and motif.has_repeats(cloth)
    }

// A place in a repeat that the cloth hasn't would hold for any layout.
pub fn Motif.has_repeats(self, cloth: Cloth) -> Bool {
  (@along is none or cloth.repeat_along is not none)
    and (@across is none or cloth.repeat_across is not none)
}

// So would a match or a motif that named no piece.
fn SeamPoint.is_on_one_of(self, pieces: [Piece]) -> Bool {
  @piece < pieces.size and (pieces[@piece].is_pair or not @is_right)
}

// So would a match of one spot of cloth with itself. A point of a piece has a spot on each copy.
pub fn Match.joins_two(self, pieces: [Piece]) -> Bool {
  (@first.piece, @first.is_right, @first.point) != (@second.piece, @second.is_right, @second.point)
    or pieces[@first.piece].count > 1
}

pub fn Match.names(self, piece: Size) -> Bool { @first.piece == piece or @second.piece == piece }

// Both points are on the same shape of cloth, so they're as far apart however that's laid.
pub fn Match.is_on_one_cut(self, pieces: [Piece]) -> Bool {
  (@first.piece, @first.is_right) == (@second.piece, @second.is_right)
    and pieces[@first.piece].count == 1
}
