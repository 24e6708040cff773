// Where a piece lies on the cloth, and which way it faces.
import ./geometry { Patch, Point }
import ./job { Job, Piece, SeamPoint }

// The four ways to lay a piece without leaving its grain: a half turn points its arrow back at the
// cut end, and a mirror flips it over its arrow.
pub data Facing { is_turned: Bool = false, is_mirrored: Bool = false }

pub data Placement {
  piece: Size,  // This is its position in the job's list.
  facing: Facing,
  anchor: Point,  // The tail of the grain arrow lies here.
}

pub fn Facing.apply(self, point: Point) -> Point {
  Point {
    x: if @is_turned { -point.x } else { point.x },
    y: if @is_turned != @is_mirrored { -point.y } else { point.y },
  }
}

// No facing changes a piece's size or shape, and only a mirror makes a left into a right.
pub proof fn facing_keeps_shape(facing: Facing, a: Point, b: Point) {
  claim facing.apply(a).dot(facing.apply(b)) == a.dot(b)
  claim facing.apply(a).cross(facing.apply(b))
    == if facing.is_mirrored { -a.cross(b) } else { a.cross(b) }
}

// Returns the way from a piece's anchor to a point of its drawing, once it's laid on the cloth.
pub fn Facing.offset(self, piece: Piece, point: Point) -> Point {
  arrow = piece.grain.vector()
  from_tail = point.minus(piece.grain.from)
  scale = F64(arrow.dot(arrow)).sqrt()
  along = nearest(F64(arrow.dot(from_tail)) / scale)
  across = nearest(F64(arrow.cross(from_tail)) / scale)
  @apply(Point { x: along, y: across })
}

fn nearest(length: F64) -> Int {
  length.round().to_int() else panic("a grain arrow has a length, and a piece is of a finite size")
}

// Returns where a point of the piece's drawing falls on the cloth.
pub fn Placement.locate(self, job: Job, point: Point) -> Point {
  @anchor.plus(@facing.offset(job.pieces[@piece], point))
}

pub fn Placement.bears(self, job: Job, point: SeamPoint) -> Bool {
  @piece == point.piece
    and (not job.pieces[@piece].is_pair or @facing.is_mirrored == point.is_right)
}

// Returns the cloth that the piece takes up.
pub fn Placement.patch(self, job: Job) -> Patch {
  shape = job.pieces[@piece].shape
  Patch { corners: shape.corners.map(corner => @locate(job, corner)), margin: shape.margin }
}
