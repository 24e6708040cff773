// The search sees the cloth as lanes, one grid step wide, that run along its length. A patch's
// profile is the stretches of each lane that it reaches into. A profile may cover a little more
// than its patch but never less, so two patches are clear of each other if their profiles are.
import ./geometry { Edge, Patch }
import ./job { Positive }

// Lane n lies between y = n * grid and the next lane. Spans that only touch don't overlap.
pub data Span { lane: Int, start: Int, end: Int }

// Returns the patch's spans, in order.
pub fn trace(patch: Patch, grid: Positive) -> List<Span> {
  reach = max(patch.margin, 1)  // Bare outlines may not touch.
  var spans = List<Span>(), crossings = List<(Int, Int)>()
  for edge in patch.edges() {
    top = min(edge.from.y, edge.to.y) - reach
    bottom = max(edge.from.y, edge.to.y) + reach
    for lane in top.floor_div(grid)..bottom.ceil_div(grid) {
      spans.push(span_near(edge, reach, lane, grid))
      if edge.crosses_level(lane * grid) { crossings.push((lane, edge.x_at_level(lane * grid))) }
    }
  }

  // A point inside is either straight below a point inside on its lane's top, or has some of the
  // outline between it and that line. The spans near the edges already cover the second kind.
  crossings.sort()
  for index in 0..crossings.size by 2 {
    (lane, start) = crossings[index]
    spans.push(Span { lane, start, end: crossings[index + 1].1 })
  }

  merged(spans)
}

// Returns a profile that still covers its patch when that's moved down by part of a lane.
pub fn loosened(spans: [Span]) -> List<Span> {
  merged(spans.flat_map(span => [span, Span { ..span, lane: span.lane + 1 }]))
}

fn merged(take spans: List<Span>) -> List<Span> {
  spans.sort_by(span => (span.lane, span.start))
  var joined = List<Span>()
  for span in spans {
    if joined.last() is some(last) and last.lane == span.lane and span.start <= last.end {
      joined[joined.size - 1].end = max(last.end, span.end)
    } else {
      joined.push(span)
    }
  }

  joined
}

// Returns the stretch of a lane that comes within `reach` of an edge. What's within reach is
// bounded by a circle around each end, and a straight side on either hand. A side that ends inside
// the lane ends on one of the circles.
fn span_near(edge: Edge, reach: Int, lane: Int, grid: Int) -> Span {
  top = lane * grid
  bottom = top + grid
  var span = Span { lane, start: Int.max_value(), end: Int.min_value() }
  for center in [edge.from, edge.to] {
    rise = max(max(top - center.y, center.y - bottom), 0)
    if rise > reach { continue }
    half_chord = root_rounded_up(reach * reach - rise * rise)
    span.include(center.x - half_chord, center.x + half_chord)
  }

  along = edge.vector()
  if along.y == 0 { return span }

  // A slanted side is worked out with rounding errors, which one more unit safely covers.
  slack = if along.x == 0 { 0 } else { 1 }
  for hand in [-reach, reach] {
    for level in [top, bottom] {
      x = side_at_level(edge, hand, level) else continue
      span.include(whole(x.floor()) - slack, whole(x.ceil()) + slack)
    }
  }

  span
}

// Returns where an edge crosses a level once it's been moved sideways by `shift`, if it does.
fn side_at_level(edge: Edge, shift: Int, level: Int) -> F64? {
  along = edge.vector()
  length = F64(along.dot(along)).sqrt()
  fraction = (F64(level - edge.from.y) - F64(shift * along.x) / length) / F64(along.y)
  if not 0.0 <= fraction <= 1.0 { return none }
  F64(edge.from.x) - F64(shift * along.y) / length + fraction * F64(along.x)
}

fn Span.include(edit self, start: Int, end: Int) {
  @start = min(@start, start)
  @end = max(@end, end)
}

fn root_rounded_up(square: Int) -> Int {
  root = square.isqrt()
  if root * root == square { root } else { root + 1 }
}

fn whole(x: F64) -> Int { x.to_int() else panic("a point near an edge is finite") }
