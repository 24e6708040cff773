// Exact plane geometry. Every length is a whole number of hundredths of a millimeter, and as in a
// drawing program, x runs to the right and y runs down.
part overlap, proofs/geometry, proofs/overlap

pub data Point { x: Int, y: Int }
pub data Edge { from: Point, to: Point }
pub data Bounds { left: Int, top: Int, right: Int, bottom: Int }

pub type Corners = List<Point> where it.size > 0
pub type Margin = Int where it >= 0

// A polygon, with all the cloth that's within `margin` of it. That's a piece with its seam
// allowance, or a flaw. One corner makes a disc, and two make a streak.
pub data Patch { corners: Corners, margin: Margin }

pub fn Point.plus(self, other: Point) -> Point { Point { x: @x + other.x, y: @y + other.y } }
pub fn Point.minus(self, other: Point) -> Point { Point { x: @x - other.x, y: @y - other.y } }
pub fn Point.dot(self, other: Point) -> Int { @x * other.x + @y * other.y }
pub fn Point.cross(self, other: Point) -> Int { @x * other.y - @y * other.x }

pub fn Edge.vector(self) -> Point { @to.minus(@from) }

// A level line through a corner counts as passing just below it, so it always crosses an even
// number of a polygon's edges.
pub fn Edge.crosses_level(self, y: Int) -> Bool { (@from.y <= y) != (@to.y <= y) }

// Returns where the edge crosses a level, to within a unit.
pub fn Edge.x_at_level(self, y: Int) -> Int {
  require @crosses_level(y)

  @from.x + (y - @from.y) * @vector().x / @vector().y
}

// Returns true if the point is on the edge, or is one of its ends.
fn Edge.has(self, point: Point) -> Bool {
  (back, ahead) = (@from.minus(point), @to.minus(point))
  back.cross(ahead) == 0 and back.dot(ahead) <= 0
}

// Returns true if the other edge has an end on each side of this one's line.
fn Edge.splits(self, other: Edge) -> Bool {
  way = @vector()
  way.cross(other.from.minus(@from)).sign() * way.cross(other.to.minus(@from)).sign() < 0
}

// The way from a point of one edge to a point of another, times `steps`. Each edge is divided into
// that many steps, and the points are `i` and `j` steps along.
spec fn between(a_from: Int, a_to: Int, b_from: Int, b_to: Int, i: Int, j: Int, steps: Int) -> Int {
  (b_from * (steps - j) + b_to * j) - (a_from * (steps - i) + a_to * i)
}

spec fn are_points_apart(a: Edge, b: Edge, gap: Int, i: Int, j: Int, steps: Int) -> Bool {
  x = between(a.from.x, a.to.x, b.from.x, b.to.x, i, j, steps)
  y = between(a.from.y, a.to.y, b.from.y, b.to.y, i, j, steps)
  x * x + y * y >= (gap * steps) * (gap * steps)
}

// However finely two edges are divided, no point of one is nearer than `gap` to a point of the
// other.
pub spec fn are_edges_apart(a: Edge, b: Edge, gap: Int) -> Bool {
  opaque
  every steps: Int {
    every i in 0..=steps {
      every j in 0..=steps { are_points_apart(a, b, gap, i, j, steps) }
    }
  }
}

// Returns true if every point of this edge is at least `gap` from every point of the other.
//
// Their nearest points are either two ends, or an end and the foot of its perpendicular. So if
// they're far enough apart, one of these directions shows it.
pub fn Edge.is_clear_of(self, other: Edge, gap: Int) -> Bool {
  require gap > 0
  claim if result {
    are_edges_apart(self, other, gap) and are_separated(self, other, gap)
  }

  ours = @vector()
  theirs = other.vector()
  directions = [
    other.from.minus(@from),
    other.from.minus(@to),
    other.to.minus(@from),
    other.to.minus(@to),
    Point { x: -ours.y, y: ours.x },
    Point { x: ours.y, y: -ours.x },
    Point { x: -theirs.y, y: theirs.x },
    Point { x: theirs.y, y: -theirs.x },
  ]

  for direction in directions {
    if is_ahead(self, other, direction, gap) { return true }
  }

  false
}

// Returns true if, going in this direction, `far` starts at least `gap` after `near` has ended.
fn is_ahead(near: Edge, far: Edge, direction: Point, gap: Int) -> Bool {
  require gap > 0
  claim if result {
    are_edges_apart(near, far, gap) and are_separated(near, far, gap)
  }

  // Measuring from `near` keeps the products small, however far along the cloth it is.
  lead = min(direction.dot(far.from.minus(near.from)), direction.dot(far.to.minus(near.from)))
    - max(0, direction.dot(near.vector()))
  if lead <= 0 or i128(lead) * lead < i128(gap) * gap * direction.dot(direction) { return false }

  proof lead_keeps_apart(near, far, direction.x, direction.y, lead, gap)
  true
}

pub fn Bounds.length(self) -> Int { @right - @left }
pub fn Bounds.width(self) -> Int { @bottom - @top }

fn Bounds.is_apart_from(self, other: Bounds) -> Bool {
  @right < other.left or other.right < @left or @bottom < other.top or other.bottom < @top
}

pub fn Patch.edge(self, index: Size) -> Edge {
  require index < @corners.size

  next = if index + 1 == @corners.size { 0 } else { index + 1 }
  Edge { from: @corners[index], to: @corners[next] }
}

pub fn Patch.edges(self) -> List<Edge> {
  claim result == sides(self)

  List.filled_by(@corners.size, index => @edge(index))
}

spec fn is_within(point: Point, margin: Int, bounds: Bounds) -> Bool {
  bounds.left + margin <= point.x <= bounds.right - margin
    and bounds.top + margin <= point.y <= bounds.bottom - margin
}

// Returns the smallest box that holds the patch, margin and all.
pub fn Patch.bounds(self) -> Bounds {
  claim every corner in @corners { is_within(corner, @margin, result) }

  first = @corners[0]
  var left = first.x, top = first.y, right = first.x, bottom = first.y
  for corner in @corners {
    left = min(left, corner.x)
    top = min(top, corner.y)
    right = max(right, corner.x)
    bottom = max(bottom, corner.y)
  }

  Bounds {
    left: left - @margin,
    top: top - @margin,
    right: right + @margin,
    bottom: bottom + @margin,
  }
}

// Returns twice the polygon's area. Its sign says which way round the corners go.
pub fn Patch.twice_signed_area(self) -> i128 {
  @edges().sum(edge => i128(edge.from.minus(@corners[0]).cross(edge.vector())))
}

// Returns true if the polygon has an inside, and its outline never crosses or touches itself.
pub fn Patch.is_simple(self) -> Bool {
  edges = @edges()
  for index, edge in edges {
    // Neighbors share a corner, and the last edge is a neighbor of the first.
    end = if index == 0 { edges.size - 1 } else { edges.size }
    for later in index + 2..end {
      if not edge.is_clear_of(edges[later], 1) { return false }
    }
  }

  @twice_signed_area() != 0
}

// Returns true if the point is inside the polygon. On the outline, the answer may go either way.
pub fn Patch.encloses(self, point: Point) -> Bool {
  claim result == is_inside(self, spot_at(point))

  edges = @edges()
  crossings = edges.count(edge => edge.crosses_ray(point))

  // These are the very edges that `is_inside` counts.
  prove crossings == edges.count(edge => ray_crosses(spot_at(point), edge))
  crossings % 2 == 1
}

// Returns true if every point of the line is inside the polygon or on its outline.
pub fn Patch.covers(self, line: Edge) -> Bool {
  if @edges().any(edge => edge.splits(line) and line.splits(edge)) { return false }

  // So it can only leave at a corner, and each part between those is all in or all out.
  var stops = @corners.filter(corner => line.has(corner)) + [line.from, line.to]
  stops.sort_by(stop => (stop.x, stop.y))

  // At twice the size, the middle of each part is a whole point.
  doubled = Patch { corners: @corners.map(corner => corner.plus(corner)), margin: 0 }
  edges = doubled.edges()
  for index in 1..stops.size {
    middle = stops[index - 1].plus(stops[index])
    if not (doubled.encloses(middle) or edges.any(edge => edge.has(middle))) { return false }
  }

  true
}

// Returns true if this edge crosses the ray that runs right from the point.
fn Edge.crosses_ray(self, point: Point) -> Bool {
  claim result == ray_crosses(spot_at(point), self)

  @crosses_level(point.y) and (@vector().cross(point.minus(@from)) > 0) == (@to.y > @from.y)
}

spec fn side(patch: Patch, index: Int) -> Edge {
  require 0 <= index < patch.corners.size

  next = if index + 1 == patch.corners.size { 0 } else { index + 1 }
  Edge { from: patch.corners[index], to: patch.corners[next] }
}

// Everywhere along their outlines, two patches leave room for both their margins, and never touch.
pub spec fn are_outlines_apart(a: Patch, b: Patch) -> Bool {
  every i in 0..a.corners.size {
    every j in 0..b.corners.size {
      are_edges_apart(side(a, i), side(b, j), max(a.margin + b.margin, 1))
    }
  }
}

// Returns true if the patches don't overlap. Their margins may touch, but bare outlines may not.
pub fn Patch.is_clear_of(self, other: Patch) -> Bool {
  claim if result {
    share_no_cloth(self, other) and are_outlines_apart(self, other)
  }

  (our_bounds, their_bounds) = (@bounds(), other.bounds())
  if our_bounds.is_apart_from(their_bounds) {
    proof boxes_keep_apart(self, other, our_bounds, their_bounds)
    return true
  }

  gap = max(@margin + other.margin, 1)
  for ours in 0..@corners.size {
    for theirs in 0..other.corners.size {
      invariant every j in 0..theirs { are_separated(side(self, ours), side(other, j), gap) }

      if not @edge(ours).is_clear_of(other.edge(theirs), gap) { return false }
    }
  }

  // The outlines don't meet, so one corner of each tells whether it's inside the other.
  if @encloses(other.corners[0]) or other.encloses(@corners[0]) { return false }

  proof patches_share_nothing(self, other)
  true
}
