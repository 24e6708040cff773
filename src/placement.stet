// Where a piece lies on the cloth, and which way it faces.
part proofs/placement

import ./geometry { Edge, Patch, Point, cauchy_schwarz }
import ./job { Job, Piece, SeamPoint }

// The four ways to lay a piece without leaving its grain: a half turn points its arrow back at the
// cut end, and a mirror flips it over its arrow. That's the arrow that `Facing.arrow` gives.
pub data Facing { is_turned: Bool = false, is_mirrored: Bool = false }

pub data Placement {
  piece: Size,  // This is its position in the job's list.
  facing: Facing,
  anchor: Point,  // The tail of the grain arrow lies here.
}

pub fn Facing.apply(self, point: Point) -> Point {
  Point {
    x: if @is_turned { -point.x } else { point.x },
    y: if @is_turned != @is_mirrored { -point.y } else { point.y },
  }
}

// No facing changes a piece's size or shape, and only a mirror makes a left into a right.
pub proof fn facing_keeps_shape(facing: Facing, a: Point, b: Point) {
  claim facing.apply(a).dot(facing.apply(b)) == a.dot(b)
  claim facing.apply(a).cross(facing.apply(b))
    == if facing.is_mirrored { -a.cross(b) } else { a.cross(b) }
}

spec fn squared_distance(a: Point, b: Point) -> Int {
  (a.x - b.x) * (a.x - b.x) + (a.y - b.y) * (a.y - b.y)
}

// Squaring this way keeps numbers in order, so it can compare them with a square root.
spec fn signed_square(number: Int) -> Int {
  if number < 0 { -number * number } else { number * number }
}

// `whole` is within a half of `scaled / sqrt(square)`.
spec fn is_nearest(whole: Int, scaled: Int, square: Int) -> Bool {
  signed_square(2 * whole - 1) * square
    <= signed_square(2 * scaled)
    <= signed_square(2 * whole + 1) * square
}

// How far a spot on the cloth is along a laid arrow, and how far to its side. The two sides of the
// arrow change places if the piece is mirrored.
spec fn from_laid_arrow(laid: Placement, spot: Point) -> (Int, Int) {
  (x, y) = (spot.x - laid.anchor.x, spot.y - laid.anchor.y)
  (along, aside) = if laid.facing.is_turned { (-x, -y) } else { (x, y) }
  (along, if laid.facing.is_mirrored { -aside } else { aside })
}

// The same for a point of a piece's drawing, times the length of its arrow.
spec fn from_drawn_arrow(grain: Edge, point: Point) -> (Int, Int) {
  (run, rise) = (grain.to.x - grain.from.x, grain.to.y - grain.from.y)
  (x, y) = (point.x - grain.from.x, point.y - grain.from.y)
  (run * x + rise * y, run * y - rise * x)
}

// The arrow that a laid piece goes by, in the piece's drawing.
pub spec fn grain_of(piece: Piece, laid: Placement) -> Edge {
  if piece.is_crosswise and laid.facing.is_mirrored {
    Edge { from: piece.grain.to, to: piece.grain.from }
  } else {
    piece.grain
  }
}

// A point of a piece's drawing falls at `spot` on the cloth, to the nearest unit each way.
pub spec fn falls_at(grain: Edge, laid: Placement, point: Point, spot: Point) -> Bool {
  opaque
  (on_cloth, drawn) = (from_laid_arrow(laid, spot), from_drawn_arrow(grain, point))
  square = squared_distance(grain.from, grain.to)
  is_nearest(on_cloth.0, drawn.0, square) and is_nearest(on_cloth.1, drawn.1, square)
}

// The patch is the piece's outline, corner for corner, with the piece's allowance.
pub spec fn is_laid_as(piece: Piece, laid: Placement, patch: Patch) -> Bool {
  patch.margin == piece.shape.margin
    and patch.corners.size == piece.shape.corners.size
    and every index, corner in piece.shape.corners {
      falls_at(grain_of(piece, laid), laid, corner, patch.corners[index])
    }
}

// Every corner is as far to the side of the laid arrow as it is of the drawn one, and on the same
// side. Whether the piece is mirrored doesn't come into it.
pub spec fn is_upright(piece: Piece, laid: Placement, patch: Patch) -> Bool {
  patch.corners.size == piece.shape.corners.size and every index, corner in piece.shape.corners {
    drop = patch.corners[index].y - laid.anchor.y
    is_nearest(
      if laid.facing.is_turned { -drop } else { drop },
      from_drawn_arrow(piece.grain, corner).1,
      squared_distance(piece.grain.from, piece.grain.to),
    )
  }
}

// Two lengths, which are given as their squares, differ by at most the diagonal of one unit. This
// is `|sqrt(a) - sqrt(b)| <= sqrt(2)`, squared until it has no roots.
spec fn differ_only_by_rounding(a: Int, b: Int) -> Bool { signed_square(a + b - 2) <= 4 * a * b }

// Whatever its grain and however it's laid, a piece is never stretched, shrunk or skewed.
pub proof fn laying_keeps_distances(piece: Piece, laid: Placement, patch: Patch) {
  require is_laid_as(piece, laid, patch)
  claim every i, a in piece.shape.corners {
    every j, b in piece.shape.corners {
      differ_only_by_rounding(
        squared_distance(a, b),
        squared_distance(patch.corners[i], patch.corners[j]),
      )
    }
  } by {
    two_points_keep_their_distance(
      grain_of(piece, laid),
      laid,
      a,
      b,
      patch.corners[i],
      patch.corners[j],
    )
  }
}

// Returns the arrow that's laid along the cloth, in the piece's drawing. Swapping its ends before
// the piece is flipped over it comes to flipping the piece end for end.
pub fn Facing.arrow(self, piece: Piece) -> Edge {
  Edge { from, to } = piece.grain
  if piece.is_crosswise and @is_mirrored { Edge { from: to, to: from } } else { piece.grain }
}

// Returns the way from a piece's anchor to a point of its drawing, once it's laid on the cloth.
pub fn Facing.offset(self, piece: Piece, point: Point) -> Point {
  grain = @arrow(piece)
  arrow = grain.vector()
  from_tail = point.minus(grain.from)
  square = arrow.dot(arrow)
  along = divide_by_root(arrow.dot(from_tail), square)
  across = divide_by_root(arrow.cross(from_tail), square)
  @apply(Point { x: along, y: across })
}

// Returns the whole number that's nearest to `scaled / sqrt(square)`. Floats can miss it by one.
fn divide_by_root(scaled: Int, square: Int) -> Int {
  require square > 0
  claim is_nearest(result, scaled, square)

  halves = Int(4 * i128(scaled) * scaled / square).isqrt()
  size = (halves + 1) / 2
  if scaled < 0 { -size } else { size }
}

// Returns where a point of the piece's drawing falls on the cloth.
pub fn Placement.locate(self, job: Job, point: Point) -> Point {
  claim falls_at(grain_of(job.pieces[@piece], self), self, point, result)

  @anchor.plus(@facing.offset(job.pieces[@piece], point))
}

pub fn Placement.bears(self, job: Job, point: SeamPoint) -> Bool {
  @piece == point.piece
    and (not job.pieces[@piece].is_pair or @facing.is_mirrored == point.is_right)
}

// Returns the cloth that the piece takes up.
pub fn Placement.patch(self, job: Job) -> Patch {
  claim is_laid_as(job.pieces[@piece], self, result)
  claim if job.pieces[@piece].is_crosswise { is_upright(job.pieces[@piece], self, result) }

  shape = job.pieces[@piece].shape
  Patch { corners: shape.corners.map(corner => @locate(job, corner)), margin: shape.margin }
}
