// Shows that two patches share no cloth if their edges are apart, and the first corner of each is
// outside the other. It rests on one fact: a straight walk that stays behind a line, for each edge
// of an outline, can't get from its inside to its outside.
part of geometry

spec fn dot(a: Vector, b: Vector) -> Int { a.x * b.x + a.y * b.y }

// In this direction, how far `far` starts after `near` has ended, times the direction's length.
spec fn lead_of(near: Edge, far: Edge, direction: Vector) -> Int {
  Vector { x, y } = direction
  min(height(far.from, x, y), height(far.to, x, y))
    - max(height(near.from, x, y), height(near.to, x, y))
}

spec fn is_separated_along(near: Edge, far: Edge, direction: Vector, gap: Int) -> Bool {
  lead = lead_of(near, far, direction)
  lead > 0 and lead * lead >= gap * gap * dot(direction, direction)
}

// A straight strip that's `gap` wide runs between the two edges.
spec fn are_separated(near: Edge, far: Edge, gap: Int) -> Bool {
  opaque

  any direction: Vector { is_separated_along(near, far, direction, gap) }
}

spec fn are_all_separated(a: Patch, b: Patch, gap: Int) -> Bool {
  every ours in sides(a) {
    every theirs in sides(b) { are_separated(ours, theirs, gap) }
  }
}

spec fn is_behind(spot: Spot, edge: Edge, direction: Vector) -> Bool {
  dot(direction, way(spot, edge.from)) > 0 and dot(direction, way(spot, edge.to)) > 0
}

proof fn separate(near: Edge, far: Edge, direction: Vector, gap: Int) {
  require is_separated_along(near, far, direction, gap)
  claim are_separated(near, far, gap)
}

proof fn separation_is_mutual(a: Patch, b: Patch, gap: Int) {
  require are_all_separated(a, b, gap)
  claim are_all_separated(b, a, gap)

  prove every theirs in sides(b) {
    every ours in sides(a) { are_separated(theirs, ours, gap) }
  } by {
    prove every direction: Vector {
      if is_separated_along(ours, theirs, direction, gap) { are_separated(theirs, ours, gap) }
    } by {
      separate(theirs, ours, Vector { x: -direction.x, y: -direction.y }, gap)
    }
  }
}

// A line that's wholly ahead of the origin passes on the side that the direction leans to.
proof fn passes_on_the_side_ahead(a: Vector, b: Vector, direction: Vector) {
  require dot(direction, a) > 0, dot(direction, b) > 0
  claim passes_right(a, b) == (changes_level(a, b) and direction.x > 0)
  claim if changes_level(a, b) { direction.x != 0 }

  lean = direction.x * (a.x * b.y - a.y * b.x)
  prove lean == dot(direction, a) * b.y - dot(direction, b) * a.y
  prove if changes_level(a, b) {
    if b.y > 0 { lean > 0 } else { lean < 0 }
  }
}

// Going round an outline, whatever is true of a corner turns on as often as it turns off.
proof fn flips_are_even(
  patch: Patch,
  done: Int,
  f: fn(Edge) -> Bool,
  g: fn(Edge) -> Bool,
  mark: fn(Point) -> Bool,
) {
  require 0 <= done <= patch.corners.size
  require every edge in sides(patch) { (f(edge) != g(edge)) == (mark(edge.from) != mark(edge.to)) }
  claim (sides(patch)[..done].count(f) + sides(patch)[..done].count(g)) % 2 == Int(
    mark(patch.corners[0]) != mark(patch.corners[if done == patch.corners.size { 0 } else { done }])
  )

  if done > 0 {
    flips_are_even(patch, done - 1, f, g, mark)
    prove sides(patch)[..done] == sides(patch)[..done - 1] + [side(patch, done - 1)]
  }
}

// The ray sweeps over this point as its start walks from one spot to the other.
spec fn is_swept(point: Point, from: Spot, to: Spot) -> Bool {
  passes_right(way(from, point), way(to, point))
}

// The ray starts or stops crossing an edge only by sweeping over one of its ends.
spec fn changes_only_at_ends(edge: Edge, from: Spot, to: Spot) -> Bool {
  (ray_crosses(from, edge) != ray_crosses(to, edge))
    == (is_swept(edge.from, from, to) != is_swept(edge.to, from, to))
}

proof fn walk_behind(edge: Edge, from: Spot, to: Spot, direction: Vector) {
  require is_behind(from, edge, direction), is_behind(to, edge, direction)
  claim changes_only_at_ends(edge, from, to)

  passes_on_the_side_ahead(way(from, edge.from), way(from, edge.to), direction)
  passes_on_the_side_ahead(way(to, edge.from), way(to, edge.to), direction)
  passes_on_the_side_ahead(way(from, edge.from), way(to, edge.from), direction)
  passes_on_the_side_ahead(way(from, edge.to), way(to, edge.to), direction)
}

proof fn walk_keeps_side(patch: Patch, from: Spot, to: Spot) {
  require every edge in sides(patch) { changes_only_at_ends(edge, from, to) }
  claim is_inside(patch, from) == is_inside(patch, to)

  flips_are_even(
    patch,
    patch.corners.size,
    edge => ray_crosses(from, edge),
    edge => ray_crosses(to, edge),
    point => is_swept(point, from, to),
  )
}

// How far the spot is past both ends of the edge, times its scale and the direction's length.
spec fn overhang(spot: Spot, edge: Edge, direction: Vector) -> Int {
  -max(dot(direction, way(spot, edge.from)), dot(direction, way(spot, edge.to)))
}

proof fn share_of_lead(
  over: Int,
  whole: Int,
  shadow: Int,
  norm: Int,
  distance: Int,
  size: Int,
  gap: Int,
  lead: Int,
) {
  require over > 0, whole > 0, lead > 0, size >= 0, gap > 0, norm >= 0, shadow >= over * whole
  require shadow * shadow <= norm * distance, distance < (size * whole) * (size * whole)
  require lead * lead >= gap * gap * norm
  claim over * gap < lead * size

  prove shadow > 0
  prove norm > 0
  prove (over * whole) * (over * whole) <= shadow * shadow
  prove norm * distance < norm * ((size * whole) * (size * whole))
  prove over * over < norm * size * size

  mul_monotonic(gap * gap * norm, lead * lead, size * size)
  prove (over * gap) * (over * gap) < (lead * size) * (lead * size)
}

// A margin takes up less than its share of the strip between two edges.
proof fn margin_keeps_to_its_share(
  spot: Spot,
  edge: Edge,
  margin: Int,
  direction: Vector,
  lead: Int,
  gap: Int,
) {
  require is_near(spot, edge, margin), margin >= 0, gap > 0
  require lead > 0, lead * lead >= gap * gap * dot(direction, direction)
  claim overhang(spot, edge, direction) <= 0
    or overhang(spot, edge, direction) * gap < lead * (margin * spot.scale)

  over = overhang(spot, edge, direction)
  prove every along: Fraction {
    if over > 0 and is_near_point(spot, edge, along, margin) {
      over * gap < lead * (margin * spot.scale)
    }
  } by {
    to_edge = way_along(spot, edge, along)
    (a, b) = (dot(direction, way(spot, edge.from)), dot(direction, way(spot, edge.to)))
    prove dot(direction, to_edge) == a * (along.whole - along.part) + b * along.part
    mul_monotonic(a, -over, along.whole - along.part)
    mul_monotonic(b, -over, along.part)
    prove -dot(direction, to_edge) >= over * along.whole
    prove over * along.whole > 0
    cauchy_schwarz(direction.x, direction.y, to_edge.x, to_edge.y)
    share_of_lead(
      over,
      along.whole,
      -dot(direction, to_edge),
      dot(direction, direction),
      dot(to_edge, to_edge),
      margin * spot.scale,
      gap,
      lead,
    )
  }
}

// Seen from any spot, the far edge still leads the near one.
proof fn lead_from_spot(spot: Spot, near: Edge, far: Edge, direction: Vector) {
  claim min(dot(direction, way(spot, far.from)), dot(direction, way(spot, far.to)))
      + overhang(spot, near, direction)
    == lead_of(near, far, direction) * spot.scale

  Vector { x, y } = direction
  level = x * spot.x + y * spot.y
  prove every point: Point {
    dot(direction, way(spot, point)) == height(point, x, y) * spot.scale - level
  }

  scale_lead(
    height(near.from, x, y),
    height(near.to, x, y),
    height(far.from, x, y),
    height(far.to, x, y),
    spot.scale,
  )
}

proof fn scale_lead(a: Int, b: Int, c: Int, d: Int, scale: Int) {
  require scale > 0
  claim min(c * scale, d * scale) - max(a * scale, b * scale) == (min(c, d) - max(a, b)) * scale
}

proof fn border_stays_behind(
  spot: Spot,
  near: Edge,
  far: Edge,
  margin: Int,
  direction: Vector,
  gap: Int,
) {
  require is_near(spot, near, margin),
    is_separated_along(near, far, direction, gap),
    0 <= margin <= gap,
    gap > 0
  claim is_behind(spot, far, direction)

  lead = lead_of(near, far, direction)
  margin_keeps_to_its_share(spot, near, margin, direction, lead, gap)
  lead_from_spot(spot, near, far, direction)
  prove lead * spot.scale > 0
  mul_monotonic(margin, gap, lead * spot.scale)
  prove overhang(spot, near, direction) < lead * spot.scale
}

proof fn ends_are_near(edge: Edge, margin: Int) {
  claim is_near(spot_at(edge.from), edge, margin), is_near(spot_at(edge.to), edge, margin)

  prove is_near_point(spot_at(edge.from), edge, Fraction { part: 0, whole: 1 }, margin)
  prove is_near_point(spot_at(edge.to), edge, Fraction { part: 1, whole: 1 }, margin)
}

// All that's near an edge is on the same side of a patch that the edge is apart from.
proof fn near_spots_agree(near: Edge, margin: Int, patch: Patch, gap: Int, from: Spot, to: Spot) {
  require every far in sides(patch) { are_separated(near, far, gap) }, 0 <= margin <= gap, gap > 0
  require is_near(from, near, margin), is_near(to, near, margin)
  claim is_inside(patch, from) == is_inside(patch, to)

  prove every far in sides(patch) { changes_only_at_ends(far, from, to) } by {
    prove every direction: Vector {
      if is_separated_along(near, far, direction, gap) { changes_only_at_ends(far, from, to) }
    } by {
      border_stays_behind(from, near, far, margin, direction, gap)
      border_stays_behind(to, near, far, margin, direction, gap)
      walk_behind(far, from, to, direction)
    }
  }

  walk_keeps_side(patch, from, to)
}

proof fn corners_agree(a: Patch, b: Patch, gap: Int, index: Int) {
  require are_all_separated(a, b, gap), gap > 0, 0 <= index < a.corners.size
  claim is_inside(b, spot_at(a.corners[index])) == is_inside(b, spot_at(a.corners[0]))

  if index > 0 {
    corners_agree(a, b, gap, index - 1)
    edge = sides(a)[index - 1]
    ends_are_near(edge, 0)
    near_spots_agree(edge, 0, b, gap, spot_at(edge.from), spot_at(edge.to))
  }
}

proof fn one_corner_tells(a: Patch, b: Patch, gap: Int) {
  require are_all_separated(a, b, gap), gap > 0, gap >= a.margin
  require not is_inside(b, spot_at(a.corners[0]))
  claim border_is_outside(a, b)

  prove every spot: Spot {
    every index, edge in sides(a) {
      if is_near(spot, edge, a.margin) { not is_inside(b, spot) }
    }
  } by {
    corners_agree(a, b, gap, index)
    ends_are_near(edge, a.margin)
    near_spots_agree(edge, a.margin, b, gap, spot_at(edge.from), spot)
  }
}

proof fn spot_behind_is_outside(patch: Patch, spot: Spot, direction: Vector) {
  require every edge in sides(patch) { is_behind(spot, edge, direction) }
  claim not is_inside(patch, spot)

  prove every edge in sides(patch) {
    ray_crosses(spot, edge)
      == (changes_level(way(spot, edge.from), way(spot, edge.to)) and direction.x > 0)
  } by {
    passes_on_the_side_ahead(way(spot, edge.from), way(spot, edge.to), direction)
  }

  flips_are_even(
    patch,
    patch.corners.size,
    edge => ray_crosses(spot, edge),
    _ => false,
    point => way(spot, point).y > 0 and direction.x > 0,
  )
}

proof fn patches_share_nothing(a: Patch, b: Patch) {
  require are_all_separated(a, b, max(a.margin + b.margin, 1))
  require not is_inside(b, spot_at(a.corners[0])), not is_inside(a, spot_at(b.corners[0]))
  claim border_is_outside(a, b), border_is_outside(b, a)

  gap = max(a.margin + b.margin, 1)
  separation_is_mutual(a, b, gap)
  one_corner_tells(a, b, gap)
  one_corner_tells(b, a, gap)
}
