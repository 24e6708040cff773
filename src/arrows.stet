// Finds where to draw a piece's arrow, so that it's on the piece and can be read.
import ./geometry { Edge, Patch, Point }
import ./job { Job }
import ./millimeters { one }
import ./placement { Placement }
import ./room
import ./rows { Stretch }

// The shaft lies along the cloth. If it's moved, it isn't the grain that the job gave.
pub data Arrow { shaft: Edge, is_moved: Bool }

const full_length = 20 * one
const greatest_length = 60 * one
const least_length = 10  // A shorter arrow's barbs would round to nothing.
const aspect = 3.0       // An arrow is this many times as long as its head is wide.

pub fn place(job: Job, laid: Placement, patch: Patch) -> Arrow {
  piece = job.pieces[laid.piece]
  grain = laid.facing.arrow(piece)

  // This is asked of the pattern, since rounding can take a laid grain just off its outline.
  if grain.vector().dot(grain.vector()) >= full_length * full_length and piece.shape.covers(grain) {
    shaft = Edge { from: laid.locate(job, grain.from), to: laid.locate(job, grain.to) }
    return Arrow { shaft, is_moved: false }
  }

  (start, length) = roomiest_line(patch)
  end = Point { ..start, x: start.x + length }
  (from, to) = if laid.facing.is_turned { (end, start) } else { (start, end) }
  Arrow { shaft: Edge { from, to }, is_moved: true }
}

// Returns the far ends of the two strokes that trail from the head.
pub fn Arrow.barbs(self) -> List<Point> {
  barb = (@shaft.vector().x / 3).clamp(-18 * one, 18 * one)
  [-1, 1].map(side => @shaft.to.minus(Point { x: barb, y: side * barb / 2 }))
}

// A short arrow has a finer line, or its barbs would run into its shaft.
pub fn Arrow.thickness(self) -> Int { min(@shaft.vector().x.abs(), full_length) / 10 }

// Returns the left end and the length of a shaft, where there's most room round it for the head.
fn roomiest_line(patch: Patch) -> (Point, Int) {
  edges = patch.edges()
  stretches = stretches_to_try(patch)
  longest =
    stretches.map(stretch => stretch.length).max() else return (patch.corners[0], least_length)
  needed = if longest >= full_length { full_length } else { max(longest * 3 / 4, least_length) }

  centers = stretches
    .filter(stretch => stretch.length >= needed)
    .flat_map(stretch => stretch.samples(needed))
  center = centers.max_by(point => room.around(point, edges, aspect))
    else panic("the longest is long enough")

  // The outline is at least three times the room from the center, either way along the cloth.
  length = (4.0 * room.around(center, edges, aspect)).to_int_clamped(needed, greatest_length)
  (Point { ..center, x: center.x - length / 2 }, length)
}

// Evenly spaced rows serve most pieces. But they can miss a thin branch, which is best crossed
// midway between its corners. Failing that, a piece's longest stretch is always at a corner.
fn stretches_to_try(patch: Patch) -> List<Stretch> {
  levels = Set.of(patch.corners.map(corner => corner.y)).keys().sorted()
  midway = List.filled_by(levels.size - 1, index => (levels[index] + levels[index + 1]) / 2)
  at_corners = levels.flat_map(y => [y - 1, y, y + 1])

  edges = patch.edges()
  var found = rows.evenly_spaced(patch).flat_map(y => usable_stretches(edges, y))
  for more_rows in [midway, at_corners] {
    if found.any(stretch => stretch.length >= full_length) { break }

    more = more_rows.flat_map(y => usable_stretches(edges, y))
    found.push(more.max_by(stretch => stretch.length) else continue)
  }

  found
}

// Returns the stretches of a row that could hold an arrow.
fn usable_stretches(edges: [Edge], y: Int) -> List<Stretch> {
  // An arrow along a side would be lost in its line, and might be a neighbor's.
  if edges.any(edge => edge.from.y == y and edge.to.y == y) { return [] }

  rows.stretches_at(edges, y, :inward).filter(stretch => stretch.length >= least_length)
}
