type Small = Int where -9 <= it <= 9
type Gap = Int where 1 <= it <= 12
type Ends = (Small, Small, Small, Small)

fn edge_of(ends: Ends) -> Edge {
  Edge { from: Point { x: ends.0, y: ends.1 }, to: Point { x: ends.2, y: ends.3 } }
}

fn patch(corners: [(Int, Int)], margin: Margin = 0) -> Patch {
  Patch { corners: corners.map(((x, y)) => Point { x, y }), margin }
}

fn square(x: Int, y: Int, side: Int, margin: Margin = 0) -> Patch {
  patch([(x, y), (x + side, y), (x + side, y + side), (x, y + side)], margin)
}

// The textbook way: project the point onto the edge, and measure to the foot or the nearer end.
fn is_point_near(point: Point, edge: Edge, gap: Int) -> Bool {
  along = edge.vector()
  from_start = point.minus(edge.from)
  from_end = point.minus(edge.to)
  if from_start.dot(along) <= 0 { return from_start.dot(from_start) < gap * gap }
  if from_end.dot(along) >= 0 { return from_end.dot(from_end) < gap * gap }
  along.cross(from_start).pow(2) < gap * gap * along.dot(along)
}

fn straddles(a: Edge, b: Edge) -> Bool {
  a.vector().cross(b.from.minus(a.from)) * a.vector().cross(b.to.minus(a.from)) < 0
}

test "two edges are clear just when they don't cross and no end is near" (
  cases: List<(Ends, Ends, Gap)>,
) {
  for (first, second, gap) in cases {
    a = edge_of(first)
    b = edge_of(second)
    is_near = [a.from, a.to].any(end => is_point_near(end, b, gap))
      or [b.from, b.to].any(end => is_point_near(end, a, gap))
    expect a.is_clear_of(b, gap) == not (is_near or (straddles(a, b) and straddles(b, a)))
  }
}

test "margins may touch, but not overlap" {
  expect square(0, 0, 100, 10).is_clear_of(square(125, 0, 100, 15))
  expect not square(0, 0, 100, 10).is_clear_of(square(124, 0, 100, 15))

  // Corner to corner, these are 50 apart.
  expect square(0, 0, 100, 25).is_clear_of(square(130, 140, 100, 25))
  expect not square(0, 0, 100, 25).is_clear_of(square(130, 140, 100, 26))
}

test "bare outlines may not touch" {
  expect square(0, 0, 100).is_clear_of(square(101, 0, 100))
  expect not square(0, 0, 100).is_clear_of(square(100, 0, 100))
  expect not square(0, 0, 100).is_clear_of(square(0, 0, 100))
}

test "a patch inside another overlaps it" {
  inner = each(square(40, 40, 10), patch([(50, 50)], 3), patch([(20, 50), (80, 50)]))
  expect not square(0, 0, 100).is_clear_of(inner)
  expect not inner.is_clear_of(square(0, 0, 100))
}

test "a patch in another's notch is clear of it" {
  notched = patch([(0, 0), (100, 0), (100, 100), (50, 20), (0, 100)])
  expect notched.is_clear_of(patch([(50, 90)], 5))
  expect notched.encloses(Point { x: 10, y: 20 })  // This is level with the notch's corner.
  expect not notched.encloses(Point { x: -10, y: 20 })
}

test "an outline that crosses itself, doubles back or is flat isn't simple" {
  expect square(0, 0, 10).is_simple()
  expect patch([(0, 0), (5, 0), (10, 0), (0, 10)]).is_simple()
  expect not patch([(0, 0), (20, 0), (0, 10), (10, 10)]).is_simple()
  expect not patch([(0, 0), (20, 0), (10, 0), (10, 10)]).is_simple()
  expect not patch([(0, 0), (5, 5), (10, 10)]).is_simple()
}

expect square(0, 5, 10, 2).bounds() == Bounds { left: -2, top: 3, right: 12, bottom: 17 }

test "the largest patches can be compared at any distance along the cloth" {
  (x, side) = (1 << 50, 20_000_000)
  expect not square(x, 0, side, 10_000_000)
    .is_clear_of(square(x + 2 * side - 1, 0, side, 10_000_000))
  expect square(x, 0, side, 10_000_000).is_clear_of(square(x + 2 * side, 0, side, 10_000_000))
}

type Outline = List<(Small, Small)> where 1 <= it.size <= 8

// This is another way to tell: follow the outline with your eyes, and see how often you turn round.
test "a point is inside just when the outline winds round it an odd number of times" (
  outline: Outline,
) {
  polygon = Patch { corners: outline.map(((x, y)) => Point { x, y }), margin: 0 }
  edges = polygon.edges()
  for x in -9..=9 {
    for y in -9..=9 {
      point = Point { x, y }
      ways = edges.map(edge => (edge.from.minus(point), edge.to.minus(point)))

      // It's on the outline.
      if ways.any(((a, b)) => a.cross(b) == 0 and a.dot(b) <= 0) { continue }

      var angle = 0.0
      for (a, b) in ways { angle += F64(a.cross(b)).atan2(F64(a.dot(b))) }
      expect polygon.encloses(point) == ((angle / 2.0).cos() < 0.0)
    }
  }
}

// A job's numbers allow a strip that's 0.05 mm wide to wind inward this often from 100 m out.
test "a long spiral's area is found, though it's out of range halfway round the outline" {
  turns = 13_000
  sides = [0, 5].map(inset => {
    List
      .filled_by(turns, turn => 10_000_000 - 10 * turn - inset)
      .flat_map(r => [(-r - 10, -r), (r, -r), (r, r), (-r, r)])
  })

  expect patch(sides[0] + sides[1].reversed()).twice_signed_area() > 0
}

const arch = patch([(0, 0), (9, 0), (9, 9), (6, 9), (6, 3), (3, 3), (3, 9), (0, 9)])

test "a line may run along an outline or touch its corners, and still be covered" {
  ends = each((1, 1, 8, 2), (0, 0, 9, 0), (0, 3, 9, 3), (0, 6, 6, 0), (3, 9, 3, 1), (9, 9, 6, 3))
  expect arch.covers(edge_of(ends))
}

test "a line that leaves an outline anywhere isn't covered, even if both its ends are" {
  ends = each((1, 5, 8, 5), (0, 9, 9, 9), (3, 5, 6, 5), (3, 3, 6, 9), (1, 1, -1, 1), (4, 5, 5, 5))
  expect not arch.covers(edge_of(ends))
}
