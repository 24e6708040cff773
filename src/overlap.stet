// What it means for a patch to take up a spot of cloth. Only claims use this.
part of geometry

// Any point of the cloth, however finely it's divided: it's at (x / scale, y / scale).
spec data Spot { x: Int, y: Int, scale: Int } where scale > 0

spec data Vector { x: Int, y: Int }

spec fn spot_at(point: Point) -> Spot { Spot { x: point.x, y: point.y, scale: 1 } }

// The way from a spot to a point, times the spot's scale.
spec fn way(spot: Spot, point: Point) -> Vector {
  Vector { x: point.x * spot.scale - spot.x, y: point.y * spot.scale - spot.y }
}

// The line from a to b has one end below the origin's level, and one that isn't.
spec fn changes_level(a: Vector, b: Vector) -> Bool { (a.y > 0) != (b.y > 0) }

// The line from a to b passes to the right of the origin.
spec fn passes_right(a: Vector, b: Vector) -> Bool {
  opaque

  changes_level(a, b) and (a.x * b.y > a.y * b.x) == (b.y > 0)
}

spec fn ray_crosses(spot: Spot, edge: Edge) -> Bool {
  passes_right(way(spot, edge.from), way(spot, edge.to))
}

spec fn sides(patch: Patch) -> List<Edge> {
  claim result.size == patch.corners.size
  claim every index, edge in result { edge == side(patch, index) }

  range_list(0, patch.corners.size).map(index => side(patch, index))
}

// A ray that runs right from the spot crosses the outline an odd number of times.
spec fn is_inside(patch: Patch, spot: Spot) -> Bool {
  opaque

  sides(patch).count(edge => ray_crosses(spot, edge)) % 2 == 1
}

spec data Fraction { part: Int, whole: Int } where 0 <= part <= whole and whole > 0

// The way from a spot to the point that's partway along an edge, times the scale and the whole.
spec fn way_along(spot: Spot, edge: Edge, along: Fraction) -> Vector {
  (a, b) = (way(spot, edge.from), way(spot, edge.to))
  Vector {
    x: a.x * (along.whole - along.part) + b.x * along.part,
    y: a.y * (along.whole - along.part) + b.y * along.part,
  }
}

// The spot is on that point of the edge, or less than the margin from it.
spec fn is_near_point(spot: Spot, edge: Edge, along: Fraction, margin: Int) -> Bool {
  Vector { x, y } = way_along(spot, edge, along)
  reach = margin * spot.scale * along.whole
  (x == 0 and y == 0) or x * x + y * y < reach * reach
}

spec fn is_near(spot: Spot, edge: Edge, margin: Int) -> Bool {
  opaque

  any along: Fraction { is_near_point(spot, edge, along, margin) }
}

// The spot is on the patch's outline, or within its margin on either side of that.
spec fn is_on_border(patch: Patch, spot: Spot) -> Bool {
  any edge in sides(patch) { is_near(spot, edge, patch.margin) }
}

spec fn takes_up(patch: Patch, spot: Spot) -> Bool {
  is_inside(patch, spot) or is_on_border(patch, spot)
}

pub spec fn share_no_cloth(a: Patch, b: Patch) -> Bool {
  opaque

  every spot: Spot { not (takes_up(a, spot) and takes_up(b, spot)) }
}

// This tries the definitions on a shape whose cloth is plain to see, since a patch that took up
// nothing would share nothing.
pub proof fn a_rectangle_takes_up_its_inside(patch: Patch, spot: Spot) {
  require patch.corners is [a, b, c, d] and a.y == b.y and b.x == c.x and c.y == d.y and d.x == a.x
  require way(spot, patch.corners[0]).x < 0 < way(spot, patch.corners[2]).x
  require way(spot, patch.corners[0]).y < 0 < way(spot, patch.corners[2]).y
  claim takes_up(patch, spot)

  prove sides(patch) == [side(patch, 0), side(patch, 1), side(patch, 2), side(patch, 3)]
  prove not ray_crosses(spot, side(patch, 0)) and not ray_crosses(spot, side(patch, 2))
  prove ray_crosses(spot, side(patch, 1)) and not ray_crosses(spot, side(patch, 3))
}
