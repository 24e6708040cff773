// What the cutter asks for: a cloth, and the pieces to cut from it.
import ./geometry { Edge, Patch }

pub type Positive = Int where it > 0
pub type Count = Int where 1 <= it <= 999

// The cloth lies right side up. x runs along it from its cut end, and y across from its top edge.
pub data Cloth {
  width: Positive,
  is_two_way: Bool = false,     // It looks the same from either end.
  is_reversible: Bool = false,  // It looks the same on both sides.
  flaws: List<Patch> = [],
}

// A pattern piece, in the coordinates of its own drawing. For a pair, that's the left one.
pub data Piece {
  name: Text,
  shape: Patch,  // The seam line, with the seam allowance as its margin.
  grain: Edge,
  count: Count,  // For a pair, this counts pairs.
  is_pair: Bool,
} where grain.from != grain.to

pub data Job { cloth: Cloth, pieces: List<Piece> }
