// What it means for a patch to take up a spot of cloth. Only claims use this.
part of geometry

// Any point of the cloth, however finely it's divided: it's at (x / scale, y / scale).
spec data Spot { x: Int, y: Int, scale: Int } where scale > 0

spec data Vector { x: Int, y: Int }

spec fn spot_at(point: Point) -> Spot { Spot { x: point.x, y: point.y, scale: 1 } }

// The way from a spot to a point, times the spot's scale.
spec fn way(spot: Spot, point: Point) -> Vector {
  Vector { x: point.x * spot.scale - spot.x, y: point.y * spot.scale - spot.y }
}

// The line from a to b has one end below the origin's level, and one that isn't.
spec fn changes_level(a: Vector, b: Vector) -> Bool { (a.y > 0) != (b.y > 0) }

// The line from a to b passes to the right of the origin.
spec fn passes_right(a: Vector, b: Vector) -> Bool {
  opaque

  changes_level(a, b) and (a.x * b.y > a.y * b.x) == (b.y > 0)
}

spec fn ray_crosses(spot: Spot, edge: Edge) -> Bool {
  passes_right(way(spot, edge.from), way(spot, edge.to))
}

spec fn sides(patch: Patch) -> List<Edge> {
  claim result.size == patch.corners.size
  claim every index, edge in result { edge == side(patch, index) }

  range_list(0, patch.corners.size).map(index => side(patch, index))
}

// A ray that runs right from the spot crosses the outline an odd number of times.
spec fn is_inside(patch: Patch, spot: Spot) -> Bool {
  opaque

  sides(patch).count(edge => ray_crosses(spot, edge)) % 2 == 1
}

spec data Fraction { part: Int, whole: Int } where 0 <= part <= whole and whole > 0

// The way from a spot to the point that's partway along an edge, times the scale and the whole.
spec fn way_along(spot: Spot, edge: Edge, along: Fraction) -> Vector {
  (a, b) = (way(spot, edge.from), way(spot, edge.to))
  Vector {
    x: a.x * (along.whole - along.part) + b.x * along.part,
    y: a.y * (along.whole - along.part) + b.y * along.part,
  }
}

// The spot is on that point of the edge, or less than the margin from it.
spec fn is_near_point(spot: Spot, edge: Edge, along: Fraction, margin: Int) -> Bool {
  Vector { x, y } = way_along(spot, edge, along)
  reach = margin * spot.scale * along.whole
  (x == 0 and y == 0) or x * x + y * y < reach * reach
}

spec fn is_near(spot: Spot, edge: Edge, margin: Int) -> Bool {
  opaque

  any along: Fraction { is_near_point(spot, edge, along, margin) }
}

// The spot is on the patch's outline, or within its margin on either side of that.
spec fn is_on_border(patch: Patch, spot: Spot) -> Bool {
  any edge in sides(patch) { is_near(spot, edge, patch.margin) }
}

// No part of the first patch's outline or margin is inside the second patch.
spec fn border_is_outside(a: Patch, b: Patch) -> Bool {
  opaque

  every spot: Spot { not (is_on_border(a, spot) and is_inside(b, spot)) }
}
