part of geometry

spec fn height(point: Point, x: Int, y: Int) -> Int { x * point.x + y * point.y }

// Measured in the direction (x, y), both ends of `far` are `lead` or more past both ends of `near`.
spec fn leads(near: Edge, far: Edge, x: Int, y: Int, lead: Int) -> Bool {
  min(height(far.from, x, y), height(far.to, x, y))
      - max(height(near.from, x, y), height(near.to, x, y))
    >= lead
}

// A lead that holds at the ends holds between them.
proof fn lead_holds_between(a: Int, b: Int, c: Int, d: Int, lead: Int, i: Int, j: Int, steps: Int) {
  require 0 <= i <= steps, 0 <= j <= steps, min(c, d) - max(a, b) >= lead
  claim between(a, b, c, d, i, j, steps) >= lead * steps
}

pub proof fn cauchy_schwarz(x: Int, y: Int, u: Int, v: Int) {
  claim (x * u + y * v) * (x * u + y * v) <= (x * x + y * y) * (u * u + v * v)
}

// A vector is at least as long as its shadow.
proof fn shadow_is_shorter(shadow: Int, lead: Int, norm: Int, distance: Int, gap: Int, steps: Int) {
  require steps >= 0, lead > 0, norm > 0, shadow >= lead * steps
  require shadow * shadow <= norm * distance, lead * lead >= gap * gap * norm
  claim distance >= (gap * steps) * (gap * steps)

  mul_monotonic(gap * gap * norm, lead * lead, steps * steps)
}

proof fn lead_keeps_points_apart(
  near: Edge,
  far: Edge,
  x: Int,
  y: Int,
  lead: Int,
  gap: Int,
  i: Int,
  j: Int,
  steps: Int,
) {
  require lead > 0, leads(near, far, x, y, lead), lead * lead >= gap * gap * (x * x + y * y)
  require 0 <= i <= steps, 0 <= j <= steps
  claim are_points_apart(near, far, gap, i, j, steps)

  u = between(near.from.x, near.to.x, far.from.x, far.to.x, i, j, steps)
  v = between(near.from.y, near.to.y, far.from.y, far.to.y, i, j, steps)
  (a, b) = (height(near.from, x, y), height(near.to, x, y))
  (c, d) = (height(far.from, x, y), height(far.to, x, y))
  lead_holds_between(a, b, c, d, lead, i, j, steps)
  prove x != 0 or y != 0
  cauchy_schwarz(x, y, u, v)  // This bounds the shadow of (u, v) on the direction.
  shadow_is_shorter(x * u + y * v, lead, x * x + y * y, u * u + v * v, gap, steps)
}

proof fn lead_keeps_apart(near: Edge, far: Edge, x: Int, y: Int, lead: Int, gap: Int) {
  require lead > 0, leads(near, far, x, y, lead), lead * lead >= gap * gap * (x * x + y * y)
  claim are_edges_apart(near, far, gap), are_separated(near, far, gap)

  separate(near, far, Vector { x, y }, gap)  // The strip runs across this direction.
  prove every steps: Int {
    every i in 0..=steps {
      every j in 0..=steps { are_points_apart(near, far, gap, i, j, steps) }
    }
  } by {
    lead_keeps_points_apart(near, far, x, y, lead, gap, i, j, steps)
  }
}

// Boxes that are apart give a lead along one of the axes.
proof fn boxes_keep_apart(a: Patch, b: Patch, a_box: Bounds, b_box: Bounds) {
  require every corner in a.corners { is_within(corner, a.margin, a_box) }
  require every corner in b.corners { is_within(corner, b.margin, b_box) }
  require a_box.is_apart_from(b_box)
  claim are_outlines_apart(a, b), share_no_cloth(a, b)

  gap = max(a.margin + b.margin, 1)
  (x, y) = if a_box.right < b_box.left {
    (1, 0)
  } else if b_box.right < a_box.left {
    (-1, 0)
  } else if a_box.bottom < b_box.top {
    (0, 1)
  } else {
    (0, -1)
  }

  prove every i in 0..a.corners.size {
    every j in 0..b.corners.size {
      are_edges_apart(side(a, i), side(b, j), gap) and are_separated(side(a, i), side(b, j), gap)
    }
  } by {
    lead_keeps_apart(side(a, i), side(b, j), x, y, gap, gap)
  }

  spot_behind_is_outside(b, spot_at(a.corners[0]), Vector { x, y })
  spot_behind_is_outside(a, spot_at(b.corners[0]), Vector { x: -x, y: -y })
  patches_share_nothing(a, b)
}
