// A piece in one facing, made ready for the search. Its own coordinates start at the top left of
// the box around it, seam allowance included.
import ./geometry { Point }
import ./job { Job, Positive }
import ./placement { Facing, Placement }
import ./profile { Span }

pub data Stencil {
  piece: Size,
  facing: Facing,
  length: Int,
  width: Int,
  area: Int,
  anchor: Point,
  hem_level: Int?,
  spans: List<Span>,  // These are scattered, so that a collision is found after few looks.
  loose_spans: List<Span>,
}

pub fn Stencil.new(job: Job, piece: Size, facing: Facing, grid: Positive) -> Stencil {
  bounds = Placement { piece, facing, anchor: Point { x: 0, y: 0 } }.patch(job).bounds()
  anchor = Point { x: -bounds.left, y: -bounds.top }
  patch = Placement { piece, facing, anchor }.patch(job)
  spans = profile.trace(patch, grid)
  Stencil {
    piece,
    facing,
    length: bounds.length(),
    width: bounds.width(),
    area: spans.sum(span => span.end - span.start) * grid,
    anchor,
    hem_level: job.pieces[piece].hem.map(hem => patch.corners[hem.first].y),
    spans: scattered(spans),
    loose_spans: scattered(profile.loosened(spans)),
  }
}

// A match, a motif, a hem or a border can put a piece between two lanes, and then it needs its
// looser profile.
pub fn Stencil.spans_at(self, y: Int, grid: Positive) -> [Span] {
  if y % grid == 0 { @spans } else { @loose_spans }
}

pub fn Stencil.placed_at(self, corner: Point) -> Placement {
  Placement { piece: @piece, facing: @facing, anchor: corner.plus(@anchor) }
}

// Orders items from coarse to fine: the first and the last, then the middle, the quarters and so
// on.
pub fn scattered<T: Copy>(items: [T]) -> List<T> {
  if items.size <= 2 { return copy items }

  last = items.size - 1
  var order: List<T> = [items[0], items[last]], stride = 1
  while stride * 2 < last { stride *= 2 }
  while stride > 0 {
    for index in stride..last by stride * 2 { order.push(items[index]) }
    stride /= 2
  }

  order
}

expect scattered([0, 1, 2, 3, 4, 5, 6, 7, 8]) == [0, 8, 4, 2, 6, 1, 3, 5, 7]

test "scattering keeps every item" (size: u8) {
  items = List.filled_by(size, index => Int(index))
  expect scattered(items).sorted() == items
}
