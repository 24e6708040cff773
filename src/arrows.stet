// Finds where to draw a piece's arrow, so that it's on the piece and can be read.
import ./geometry { Edge, Patch, Point }
import ./job { Job }
import ./millimeters { one }
import ./placement { Placement }
import ./room

// The shaft lies along the cloth. If it's moved, it isn't the grain that the job gave.
pub data Arrow { shaft: Edge, is_moved: Bool }

const full_length = 20 * one
const greatest_length = 60 * one
const least_length = 10  // A shorter arrow's barbs would round to nothing.
const aspect = 3.0       // An arrow is this many times as long as its head is wide.
const sample_rows = 24
const samples_along_stretch = 12

pub fn place(job: Job, laid: Placement, patch: Patch) -> Arrow {
  piece = job.pieces[laid.piece]
  grain = laid.facing.arrow(piece)

  // This is asked of the pattern, since rounding can take a laid grain just off its outline.
  if grain.vector().dot(grain.vector()) >= full_length * full_length and piece.shape.covers(grain) {
    shaft = Edge { from: laid.locate(job, grain.from), to: laid.locate(job, grain.to) }
    return Arrow { shaft, is_moved: false }
  }

  (start, length) = roomiest_line(patch)
  end = Point { ..start, x: start.x + length }
  (from, to) = if laid.facing.is_turned { (end, start) } else { (start, end) }
  Arrow { shaft: Edge { from, to }, is_moved: true }
}

// Returns the far ends of the two strokes that trail from the head.
pub fn Arrow.barbs(self) -> List<Point> {
  barb = (@shaft.vector().x / 3).clamp(-18 * one, 18 * one)
  [-1, 1].map(side => @shaft.to.minus(Point { x: barb, y: side * barb / 2 }))
}

// A short arrow has a finer line, or its barbs would run into its shaft.
pub fn Arrow.thickness(self) -> Int { min(@shaft.vector().x.abs(), full_length) / 10 }

// Returns the left end and the length of a shaft, where there's most room round it for the head.
fn roomiest_line(patch: Patch) -> (Point, Int) {
  edges = patch.edges()
  stretches = stretches_to_try(patch)
  longest =
    stretches.map(stretch => stretch.length).max() else return (patch.corners[0], least_length)
  needed = if longest >= full_length { full_length } else { max(longest * 3 / 4, least_length) }

  var centers = List<Point>()
  for Stretch { start, length } in stretches.filter(stretch => stretch.length >= needed) {
    for step in 1..samples_along_stretch {
      slide = (length - needed) * step / samples_along_stretch
      centers.push(Point { ..start, x: start.x + slide + needed / 2 })
    }
  }

  center = centers.max_by(point => room.around(point, edges, aspect))
    else panic("the longest is long enough")

  // The outline is at least three times the room from the center, either way along the cloth.
  length = (4.0 * room.around(center, edges, aspect)).to_int_clamped(needed, greatest_length)
  (Point { ..center, x: center.x - length / 2 }, length)
}

// A line inside a piece, that runs from its start toward the bolt.
type Stretch { start: Point, length: Int }

// Evenly spaced rows serve most pieces. But they can miss a thin branch, which is best crossed
// midway between its corners. Failing that, a piece's longest stretch is always at a corner.
fn stretches_to_try(patch: Patch) -> List<Stretch> {
  levels = Set.of(patch.corners.map(corner => corner.y)).keys().sorted()
  (top, bottom) = (levels[0], levels[levels.size - 1])
  rows = List.filled_by(sample_rows - 1, row => top + (bottom - top) * (row + 1) / sample_rows)
  midway = List.filled_by(levels.size - 1, index => (levels[index] + levels[index + 1]) / 2)
  at_corners = levels.flat_map(y => [y - 1, y, y + 1])

  edges = patch.edges()
  var found = rows.flat_map(y => stretches_at(edges, y))
  for more_rows in [midway, at_corners] {
    if found.any(stretch => stretch.length >= full_length) { break }

    more = more_rows.flat_map(y => stretches_at(edges, y))
    found.push(more.max_by(stretch => stretch.length) else continue)
  }

  found
}

// Returns the stretches of a row that could hold an arrow, with their ends rounded inward.
fn stretches_at(edges: [Edge], y: Int) -> List<Stretch> {
  // An arrow along a side would be lost in its line, and might be a neighbor's.
  if edges.any(edge => edge.from.y == y and edge.to.y == y) { return [] }

  crossings = edges
    .filter(edge => edge.crosses_level(y))
    .map(edge => {
      (scaled, rise) = ((y - edge.from.y).abs() * edge.vector().x, edge.vector().y.abs())
      (edge.from.x + scaled.floor_div(rise), edge.from.x + scaled.ceil_div(rise))
    })
    .sorted()

  var found = List<Stretch>()
  for pair in crossings.chunks(2) {
    (start, end) = (pair[0].1, pair[1].0)
    if end - start >= least_length {
      found.push(Stretch { start: Point { x: start, y }, length: end - start })
    }
  }

  found
}
