// Shows that two patches share no cloth if their edges are apart, and the first corner of each is
// outside the other. It rests on one fact: a straight walk that stays behind a line, for each edge
// of an outline, can't get from its inside to its outside.
part of geometry

spec fn dot(a: Vector, b: Vector) -> Int { a.x * b.x + a.y * b.y }

// In this direction, how far `far` starts after `near` has ended, times the direction's length.
spec fn lead_of(near: Edge, far: Edge, direction: Vector) -> Int {
  Vector { x, y } = direction
  min(height(far.from, x, y), height(far.to, x, y))
    - max(height(near.from, x, y), height(near.to, x, y))
}

spec fn is_separated_along(near: Edge, far: Edge, direction: Vector, gap: Int) -> Bool {
  lead = lead_of(near, far, direction)
  lead > 0 and lead * lead >= gap * gap * dot(direction, direction)
}

// A straight strip that's `gap` wide runs between the two edges.
spec fn are_separated(near: Edge, far: Edge, gap: Int) -> Bool {
  opaque

  any direction: Vector { is_separated_along(near, far, direction, gap) }
}

spec fn are_all_separated(a: Patch, b: Patch, gap: Int) -> Bool {
  every ours in sides(a) {
    every theirs in sides(b) { are_separated(ours, theirs, gap) }
  }
}

spec fn is_behind(spot: Spot, edge: Edge, direction: Vector) -> Bool {
  dot(direction, way(spot, edge.from)) > 0 and dot(direction, way(spot, edge.to)) > 0
}

proof fn separate(near: Edge, far: Edge, direction: Vector, gap: Int) {
  require is_separated_along(near, far, direction, gap)
  claim are_separated(near, far, gap)
}

proof fn separation_is_mutual(a: Patch, b: Patch, gap: Int) {
  require are_all_separated(a, b, gap)
  claim are_all_separated(b, a, gap)

  prove every theirs in sides(b) {
    every ours in sides(a) { are_separated(theirs, ours, gap) }
  } by {
    prove every direction: Vector {
      if is_separated_along(ours, theirs, direction, gap) { are_separated(theirs, ours, gap) }
    } by {
      separate(theirs, ours, Vector { x: -direction.x, y: -direction.y }, gap)
    }
  }
}

// A line that's wholly ahead of the origin passes on the side that the direction leans to.
proof fn passes_on_the_side_ahead(a: Vector, b: Vector, direction: Vector) {
  require dot(direction, a) > 0, dot(direction, b) > 0
  claim passes_right(a, b) == (changes_level(a, b) and direction.x > 0)
  claim if changes_level(a, b) { direction.x != 0 }

  lean = direction.x * (a.x * b.y - a.y * b.x)
  prove lean == dot(direction, a) * b.y - dot(direction, b) * a.y
}

// Going round an outline, whatever is true of a corner turns on as often as it turns off.
proof fn flips_are_even(
  patch: Patch,
  done: Int,
  f: fn(Edge) -> Bool,
  g: fn(Edge) -> Bool,
  mark: fn(Point) -> Bool,
) {
  require 0 <= done <= patch.corners.size
  require every edge in sides(patch) { (f(edge) != g(edge)) == (mark(edge.from) != mark(edge.to)) }
  claim (sides(patch)[..done].count(f) + sides(patch)[..done].count(g)) % 2 == Int(
    mark(patch.corners[0]) != mark(patch.corners[if done == patch.corners.size { 0 } else { done }])
  )

  if done > 0 { flips_are_even(patch, done - 1, f, g, mark) }
}

// The ray sweeps over this point as its start walks from one spot to the other.
spec fn is_swept(point: Point, from: Spot, to: Spot) -> Bool {
  passes_right(way(from, point), way(to, point))
}

// The ray starts or stops crossing an edge only by sweeping over one of its ends.
spec fn changes_only_at_ends(edge: Edge, from: Spot, to: Spot) -> Bool {
  (ray_crosses(from, edge) != ray_crosses(to, edge))
    == (is_swept(edge.from, from, to) != is_swept(edge.to, from, to))
}

proof fn walk_behind(edge: Edge, from: Spot, to: Spot, direction: Vector) {
  require is_behind(from, edge, direction), is_behind(to, edge, direction)
  claim changes_only_at_ends(edge, from, to)

  passes_on_the_side_ahead(way(from, edge.from), way(from, edge.to), direction)
  passes_on_the_side_ahead(way(to, edge.from), way(to, edge.to), direction)
  passes_on_the_side_ahead(way(from, edge.from), way(to, edge.from), direction)
  passes_on_the_side_ahead(way(from, edge.to), way(to, edge.to), direction)
}

proof fn walk_keeps_side(patch: Patch, from: Spot, to: Spot) {
  require every edge in sides(patch) { changes_only_at_ends(edge, from, to) }
  claim is_inside(patch, from) == is_inside(patch, to)

  flips_are_even(
    patch,
    patch.corners.size,
    edge => ray_crosses(from, edge),
    edge => ray_crosses(to, edge),
    point => is_swept(point, from, to),
  )
}

// How far the spot is past both ends of the edge, times its scale and the direction's length.
spec fn overhang(spot: Spot, edge: Edge, direction: Vector) -> Int {
  -max(dot(direction, way(spot, edge.from)), dot(direction, way(spot, edge.to)))
}

proof fn share_of_lead(
  over: Int,
  whole: Int,
  shadow: Int,
  norm: Int,
  distance: Int,
  size: Int,
  gap: Int,
  lead: Int,
) {
  require over > 0, whole > 0, lead > 0, size >= 0, gap > 0, norm >= 0, shadow >= over * whole
  require shadow * shadow <= norm * distance, distance < (size * whole) * (size * whole)
  require lead * lead >= gap * gap * norm
  claim over * gap < lead * size

  prove (over * whole) * (over * whole) <= shadow * shadow
  prove norm * distance < norm * ((size * whole) * (size * whole))
  prove over * over < norm * size * size

  mul_monotonic(gap * gap * norm, lead * lead, size * size)
}

// A margin takes up less than its share of the strip between two edges.
proof fn margin_keeps_to_its_share(
  spot: Spot,
  edge: Edge,
  margin: Int,
  direction: Vector,
  lead: Int,
  gap: Int,
) {
  require is_near(spot, edge, margin), margin >= 0, gap > 0
  require lead > 0, lead * lead >= gap * gap * dot(direction, direction)
  claim overhang(spot, edge, direction) <= 0
    or overhang(spot, edge, direction) * gap < lead * (margin * spot.scale)

  over = overhang(spot, edge, direction)
  prove every along: Fraction {
    if over > 0 and is_near_point(spot, edge, along, margin) {
      over * gap < lead * (margin * spot.scale)
    }
  } by {
    to_edge = way_along(spot, edge, along)
    (a, b) = (dot(direction, way(spot, edge.from)), dot(direction, way(spot, edge.to)))
    prove dot(direction, to_edge) == a * (along.whole - along.part) + b * along.part
    mul_monotonic(a, -over, along.whole - along.part)
    mul_monotonic(b, -over, along.part)
    prove -dot(direction, to_edge) >= over * along.whole
    prove over * along.whole > 0
    cauchy_schwarz(direction.x, direction.y, to_edge.x, to_edge.y)
    share_of_lead(
      over,
      along.whole,
      -dot(direction, to_edge),
      dot(direction, direction),
      dot(to_edge, to_edge),
      margin * spot.scale,
      gap,
      lead,
    )
  }
}

// Seen from any spot, the far edge still leads the near one.
proof fn lead_from_spot(spot: Spot, near: Edge, far: Edge, direction: Vector) {
  claim min(dot(direction, way(spot, far.from)), dot(direction, way(spot, far.to)))
      + overhang(spot, near, direction)
    == lead_of(near, far, direction) * spot.scale

  Vector { x, y } = direction

  scale_lead(
    height(near.from, x, y),
    height(near.to, x, y),
    height(far.from, x, y),
    height(far.to, x, y),
    spot.scale,
  )
}

proof fn scale_lead(a: Int, b: Int, c: Int, d: Int, scale: Int) {
  require scale > 0
  claim min(c * scale, d * scale) - max(a * scale, b * scale) == (min(c, d) - max(a, b)) * scale
}

proof fn border_stays_behind(
  spot: Spot,
  near: Edge,
  far: Edge,
  margin: Int,
  direction: Vector,
  gap: Int,
) {
  require is_near(spot, near, margin),
    is_separated_along(near, far, direction, gap),
    0 <= margin <= gap,
    gap > 0
  claim is_behind(spot, far, direction)

  lead = lead_of(near, far, direction)
  margin_keeps_to_its_share(spot, near, margin, direction, lead, gap)
  lead_from_spot(spot, near, far, direction)
  prove lead * spot.scale > 0
}

proof fn ends_are_near(edge: Edge, margin: Int) {
  claim is_near(spot_at(edge.from), edge, margin), is_near(spot_at(edge.to), edge, margin)

  prove is_near_point(spot_at(edge.from), edge, Fraction { part: 0, whole: 1 }, margin)
  prove is_near_point(spot_at(edge.to), edge, Fraction { part: 1, whole: 1 }, margin)
}

// All that's near an edge is on the same side of a patch that the edge is apart from.
proof fn near_spots_agree(near: Edge, margin: Int, patch: Patch, gap: Int, from: Spot, to: Spot) {
  require every far in sides(patch) { are_separated(near, far, gap) }, 0 <= margin <= gap, gap > 0
  require is_near(from, near, margin), is_near(to, near, margin)
  claim is_inside(patch, from) == is_inside(patch, to)

  prove every far in sides(patch) { changes_only_at_ends(far, from, to) } by {
    prove every direction: Vector {
      if is_separated_along(near, far, direction, gap) { changes_only_at_ends(far, from, to) }
    } by {
      border_stays_behind(from, near, far, margin, direction, gap)
      border_stays_behind(to, near, far, margin, direction, gap)
      walk_behind(far, from, to, direction)
    }
  }

  walk_keeps_side(patch, from, to)
}

proof fn corners_agree(a: Patch, b: Patch, gap: Int, index: Int) {
  require are_all_separated(a, b, gap), gap > 0, 0 <= index < a.corners.size
  claim is_inside(b, spot_at(a.corners[index])) == is_inside(b, spot_at(a.corners[0]))

  if index > 0 {
    corners_agree(a, b, gap, index - 1)
    edge = sides(a)[index - 1]
    ends_are_near(edge, 0)
    near_spots_agree(edge, 0, b, gap, spot_at(edge.from), spot_at(edge.to))
  }
}

// No part of the first patch's outline or margin is inside the second patch.
spec fn border_is_outside(a: Patch, b: Patch) -> Bool {
  opaque

  every spot: Spot { not (is_on_border(a, spot) and is_inside(b, spot)) }
}

proof fn one_corner_tells(a: Patch, b: Patch, gap: Int) {
  require are_all_separated(a, b, gap), gap > 0, gap >= a.margin
  require not is_inside(b, spot_at(a.corners[0]))
  claim border_is_outside(a, b)

  prove every spot: Spot {
    every index, edge in sides(a) {
      if is_near(spot, edge, a.margin) { not is_inside(b, spot) }
    }
  } by {
    corners_agree(a, b, gap, index)
    ends_are_near(edge, a.margin)
    near_spots_agree(edge, a.margin, b, gap, spot_at(edge.from), spot)
  }
}

proof fn spot_behind_is_outside(patch: Patch, spot: Spot, direction: Vector) {
  require every edge in sides(patch) { is_behind(spot, edge, direction) }
  claim not is_inside(patch, spot)

  prove every edge in sides(patch) {
    ray_crosses(spot, edge)
      == (changes_level(way(spot, edge.from), way(spot, edge.to)) and direction.x > 0)
  } by {
    passes_on_the_side_ahead(way(spot, edge.from), way(spot, edge.to), direction)
  }

  flips_are_even(
    patch,
    patch.corners.size,
    edge => ray_crosses(spot, edge),
    _ => false,
    point => way(spot, point).y > 0 and direction.x > 0,
  )
}

proof fn borders_never_meet(a: Patch, b: Patch, gap: Int, spot: Spot) {
  require are_all_separated(a, b, gap), gap > 0, gap >= a.margin + b.margin
  claim not (is_on_border(a, spot) and is_on_border(b, spot))

  prove every near in sides(a) {
    every far in sides(b) {
      not (is_near(spot, near, a.margin) and is_near(spot, far, b.margin))
    }
  } by {
    prove every direction: Vector {
      if is_separated_along(near, far, direction, gap) {
        not (is_near(spot, near, a.margin) and is_near(spot, far, b.margin))
      }
    } by {
      if is_near(spot, near, a.margin) and is_near(spot, far, b.margin) {
        lead = lead_of(near, far, direction)
        back = Vector { x: -direction.x, y: -direction.y }
        margin_keeps_to_its_share(spot, near, a.margin, direction, lead, gap)
        margin_keeps_to_its_share(spot, far, b.margin, back, lead, gap)
        lead_from_spot(spot, near, far, direction)
        shares_fall_short(
          overhang(spot, near, direction),
          overhang(spot, far, back),
          a.margin,
          b.margin,
          lead * spot.scale,
          gap,
        )
      }
    }
  }
}

proof fn shares_fall_short(a: Int, b: Int, a_margin: Int, b_margin: Int, strip: Int, gap: Int) {
  require a_margin >= 0, b_margin >= 0, gap >= a_margin + b_margin, gap > 0, strip > 0
  require a <= 0 or a * gap < strip * a_margin, b <= 0 or b * gap < strip * b_margin
  claim a + b < strip
}

// The spot that's `shift / times` of the scale further right.
spec fn moved_right(spot: Spot, shift: Int, times: Int) -> Spot {
  require times > 0

  Spot { x: spot.x * times + shift, y: spot.y * times, scale: spot.scale * times }
}

// A ray that starts further right is at the same level, and crosses nothing new.
proof fn ray_only_shortens(spot: Spot, shift: Int, times: Int, edge: Edge) {
  require shift >= 0, times > 0

  spec moved = moved_right(spot, shift, times)
  claim changes_level(way(moved, edge.from), way(moved, edge.to))
    == changes_level(way(spot, edge.from), way(spot, edge.to))
  claim if ray_crosses(moved, edge) { ray_crosses(spot, edge) }

  (a, b) = (way(spot, edge.from), way(spot, edge.to))
  prove way(moved, edge.from) == Vector { x: a.x * times - shift, y: a.y * times }
  line_moves_left(a, b, shift, times)
}

proof fn line_moves_left(a: Vector, b: Vector, shift: Int, times: Int) {
  require shift >= 0, times > 0

  spec c = Vector { x: a.x * times - shift, y: a.y * times }
  spec d = Vector { x: b.x * times - shift, y: b.y * times }
  claim changes_level(c, d) == changes_level(a, b)
  claim if passes_right(c, d) { passes_right(a, b) }
}

// Where the ray from a spot crosses an edge, if it does.
spec fn crossing(spot: Spot, edge: Edge) -> Spot {
  (a, b) = (way(spot, edge.from), way(spot, edge.to))
  if a.y == b.y {
    spot
  } else {
    moved_right(spot, (a.x * b.y - a.y * b.x).abs(), (b.y - a.y).abs())
  }
}

proof fn crossing_is_on_edge(spot: Spot, edge: Edge, margin: Int) {
  require ray_crosses(spot, edge)
  claim is_near(crossing(spot, edge), edge, margin)

  (a, b) = (way(spot, edge.from), way(spot, edge.to))
  prove changes_level(a, b) and (a.x * b.y > a.y * b.x) == (b.y > 0)
  along = Fraction { part: a.y.abs(), whole: (b.y - a.y).abs() }
  prove way_along(crossing(spot, edge), edge, along) == Vector { x: 0, y: 0 }
}

// The ray from the spot crosses both edges, in this order.
spec fn crosses_in_order(spot: Spot, first: Edge, second: Edge) -> Bool {
  opaque

  ray_crosses(spot, first) and ray_crosses(crossing(spot, first), second)
}

proof fn order_follows_direction(spot: Spot, near: Edge, far: Edge, direction: Vector, gap: Int) {
  require is_separated_along(near, far, direction, gap), gap > 0
  claim crosses_in_order(spot, near, far)
    == (ray_crosses(spot, near) and ray_crosses(spot, far) and direction.x > 0)
  claim if ray_crosses(spot, near) and ray_crosses(spot, far) { direction.x != 0 }

  if ray_crosses(spot, near) {
    (a, b) = (way(spot, near.from), way(spot, near.to))
    met = crossing(spot, near)
    crossing_is_on_edge(spot, near, 0)
    ray_only_shortens(spot, (a.x * b.y - a.y * b.x).abs(), (b.y - a.y).abs(), far)
    border_stays_behind(met, near, far, 0, direction, gap)
    passes_on_the_side_ahead(way(met, far.from), way(met, far.to), direction)
  }
}

proof fn one_comes_first(spot: Spot, a: Edge, b: Edge, gap: Int) {
  require are_separated(a, b, gap), gap > 0

  spec is_ordered = Int(crosses_in_order(spot, a, b)) + Int(crosses_in_order(spot, b, a))
    == Int(ray_crosses(spot, a) and ray_crosses(spot, b))
  claim is_ordered

  prove every direction: Vector {
    if is_separated_along(a, b, direction, gap) { is_ordered }
  } by {
    order_follows_direction(spot, a, b, direction, gap)
    order_follows_direction(spot, b, a, Vector { x: -direction.x, y: -direction.y }, gap)
  }
}

// Of the pairs of crossings with one from each list, how many have the one from `firsts` first.
spec fn pairs_in_order(spot: Spot, firsts: [Edge], seconds: [Edge]) -> Int {
  firsts.sum(first => seconds.count(second => crosses_in_order(spot, first, second)))
}

proof fn sum_of_evens(edges: [Edge], f: fn(Edge) -> Int) {
  require every edge in edges { f(edge) % 2 == 0 }
  claim edges.sum(f) % 2 == 0
}

// Each crossing of the first outline is outside the second, so an even number come after it.
proof fn pairs_are_even(a: Patch, b: Patch, spot: Spot) {
  require border_is_outside(a, b)
  claim pairs_in_order(spot, sides(a), sides(b)) % 2 == 0

  prove every first in sides(a) {
    sides(b).count(second => crosses_in_order(spot, first, second)) % 2 == 0
  } by {
    if ray_crosses(spot, first) {
      met = crossing(spot, first)
      crossing_is_on_edge(spot, first, a.margin)
      prove is_on_border(a, met)  // That's why it's outside b.
      prove not is_inside(b, met)
      count_same(
        sides(b),
        second => crosses_in_order(spot, first, second),
        second => ray_crosses(met, second),
      )
    }
  }

  sum_of_evens(sides(a), first => sides(b).count(second => crosses_in_order(spot, first, second)))
}

proof fn pairs_add_up(spot: Spot, ours: [Edge], theirs: [Edge], gap: Int) {
  require every a in ours {
    every b in theirs { are_separated(a, b, gap) }
  },
    gap > 0
  claim pairs_in_order(spot, ours, theirs) + pairs_in_order(spot, theirs, ours)
    == ours.count(edge => ray_crosses(spot, edge)) * theirs.count(edge => ray_crosses(spot, edge))

  sum_by_rows_or_columns(
    ours,
    theirs,
    (a, b) => Int(crosses_in_order(spot, b, a)),
    a => theirs.count(b => crosses_in_order(spot, b, a)),
    b => ours.count(a => crosses_in_order(spot, b, a)),
  )

  total = theirs.count(edge => ray_crosses(spot, edge))
  prove every a in ours {
    theirs.count(b => crosses_in_order(spot, a, b))
        + theirs.count(b => crosses_in_order(spot, b, a))
      == total * Int(ray_crosses(spot, a))
  } by {
    prove every b in theirs {
      Int(crosses_in_order(spot, a, b)) + Int(crosses_in_order(spot, b, a))
        == Int(ray_crosses(spot, a) and ray_crosses(spot, b))
    } by {
      one_comes_first(spot, a, b, gap)
    }
  }

  sum_scaled(
    ours,
    total,
    a => Int(ray_crosses(spot, a)),
    a => theirs.count(b => crosses_in_order(spot, a, b))
      + theirs.count(b => crosses_in_order(spot, b, a)),
  )
}

proof fn odd_product(a: Int, b: Int) {
  require a % 2 == 1, b % 2 == 1
  claim (a * b) % 2 == 1
}

// From inside both, a ray would cross each outline an odd number of times, which makes an odd
// number of pairs of crossings. But there's an even number in either order.
proof fn insides_never_meet(a: Patch, b: Patch, gap: Int, spot: Spot) {
  require are_all_separated(a, b, gap), gap > 0, border_is_outside(a, b), border_is_outside(b, a)
  claim not (is_inside(a, spot) and is_inside(b, spot))

  pairs_are_even(a, b, spot)
  pairs_are_even(b, a, spot)
  pairs_add_up(spot, sides(a), sides(b), gap)
  if is_inside(a, spot) and is_inside(b, spot) {
    odd_product(
      sides(a).count(edge => ray_crosses(spot, edge)),
      sides(b).count(edge => ray_crosses(spot, edge)),
    )
  }
}

proof fn patches_share_nothing(a: Patch, b: Patch) {
  require are_all_separated(a, b, max(a.margin + b.margin, 1))
  require not is_inside(b, spot_at(a.corners[0])), not is_inside(a, spot_at(b.corners[0]))
  claim share_no_cloth(a, b)

  gap = max(a.margin + b.margin, 1)
  separation_is_mutual(a, b, gap)
  one_corner_tells(a, b, gap)
  one_corner_tells(b, a, gap)  // Either might have been the one inside.
  prove every spot: Spot { not (takes_up(a, spot) and takes_up(b, spot)) } by {
    borders_never_meet(a, b, gap, spot)
    insides_never_meet(a, b, gap, spot)
  }
}
