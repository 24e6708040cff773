import ./geometry { Point }

type Coordinate = Int where -20 <= it <= 20
type Spots = List<(Coordinate, Coordinate)> where 1 <= it.size <= 6
type Small = Int where 0 <= it <= 7
type Grid = Int where 1 <= it <= 7

fn patch_of(spots: [(Coordinate, Coordinate)], margin: Small) -> Patch {
  Patch { corners: spots.map(((x, y)) => Point { x, y }), margin }
}

// Tries the middle of each unit square, by working at twice the size.
fn covers(spans: [Span], patch: Patch, grid: Int, drop: Int) -> Bool {
  corners = patch.corners.map(corner => Point { x: corner.x * 2, y: (corner.y + drop) * 2 })
  doubled = Patch { corners, margin: max(patch.margin, 1) * 2 }
  bounds = patch.bounds()
  for y in bounds.top - 2..bounds.bottom + drop + 2 {
    in_lane = spans.filter(span => span.lane == y.floor_div(grid))
    for x in bounds.left - 2..bounds.right + 2 {
      if in_lane.any(span => span.start <= x < span.end) { continue }
      middle = Patch { corners: [Point { x: x * 2 + 1, y: y * 2 + 1 }], margin: 0 }
      if not doubled.is_clear_of(middle) { return false }
    }
  }

  true
}

test "a profile covers all of its patch" (spots: Spots, margin: Small, grid: Grid) {
  patch = patch_of(spots, margin)
  expect covers(trace(patch, grid), patch, grid, 0)
}

test "a loosened profile covers its patch between lanes" (
  spots: Spots,
  margin: Small,
  grid: Grid,
  drop: Small,
) {
  patch = patch_of(spots, margin)
  expect covers(loosened(trace(patch, grid)), patch, grid, drop % grid)
}

test "a rectangle's profile wastes nothing" {
  spans = trace(patch_of([(5, 5), (15, 5), (15, 10), (5, 10)], 5), 5)
  expect spans == List.filled_by(3, lane => Span { lane, start: 0, end: 20 })
}

test "a notch is left open" {
  notched = patch_of([(-20, 0), (20, 0), (20, 20), (10, 20), (0, 2), (-10, 20), (-20, 20)], 1)
  expect trace(notched, 2).filter(span => span.lane == 9)
    == [Span { lane: 9, start: -21, end: -6 }, Span { lane: 9, start: 6, end: 21 }]
}
