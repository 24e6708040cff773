part of placement

// `a * sqrt(square) <= b`. The lemmas below do ordinary algebra with that root.
spec fn is_at_most(a: Int, square: Int, b: Int) -> Bool {
  signed_square(a) * square <= signed_square(b)
}

proof fn scale_sides(a: Int, b: Int, factor: Int, square: Int) {
  require square > 0, factor > 0
  claim is_at_most(a, square, b) == is_at_most(a * factor, square, b * factor)

  prove signed_square(a * factor) == signed_square(a) * (factor * factor)
  prove signed_square(b * factor) == signed_square(b) * (factor * factor)
}

proof fn raise_bound(a: Int, b: Int, higher: Int, square: Int) {
  require is_at_most(a, square, b), b <= higher
  claim is_at_most(a, square, higher)
}

proof fn add_opposites(a: Int, b: Int, d: Int, square: Int) {
  require is_at_most(a, square, b), is_at_most(-a, square, d)
  claim b + d >= 0
}

// A bound holds for any multiple of `a` on the same side of zero.
proof fn keep_ratio(sign: Int, a: Int, b: Int, c: Int, d: Int, square: Int) {
  require square > 0, a > 0, c > 0, is_at_most(sign * a, square, b), b * c <= d * a
  claim is_at_most(sign * c, square, d)

  raise_bound(sign * a * c, b * c, d * a, square)
  scale_sides(sign * c, d, a, square)
}

proof fn add_sides(a: Int, b: Int, c: Int, d: Int, square: Int) {
  require square > 0, is_at_most(a, square, b), is_at_most(c, square, d)
  claim is_at_most(a + c, square, b + d)

  if a >= c { add_ordered_sides(a, b, c, d, square) } else { add_ordered_sides(c, d, a, b, square) }
}

proof fn add_ordered_sides(a: Int, b: Int, c: Int, d: Int, square: Int) {
  require square > 0, is_at_most(a, square, b), is_at_most(c, square, d), a >= c
  claim is_at_most(a + c, square, b + d)

  if a == 0 or c == 0 or a + c == 0 { return }

  // One of the two bounds, scaled to the sum, is at least as tight as the claim.
  if a > 0 and c < 0 {
    scale_sides(a, b, -c, square)
    scale_sides(c, d, a, square)  // Now the roots cancel.
    add_opposites(a * -c, b * -c, d * a, square)
    if a + c > 0 { keep_ratio(1, a, b, a + c, b + d, square) }
    if a + c < 0 { keep_ratio(-1, -c, d, -a - c, b + d, square) }
  } else if c > 0 {
    if b * c <= d * a { keep_ratio(1, a, b, a + c, b + d, square) }
    if b * c > d * a { keep_ratio(1, c, d, a + c, b + d, square) }
  } else {
    if b * c >= d * a { keep_ratio(-1, -a, b, -a - c, b + d, square) }
    if b * c < d * a { keep_ratio(-1, -c, d, -a - c, b + d, square) }
  }
}

// If `laid` is within one of `scaled / sqrt(square)`, the square of their difference is at most
// one.
proof fn square_the_error(laid: Int, scaled: Int, square: Int) {
  require square > 0, is_at_most(laid - 1, square, scaled), is_at_most(-laid - 1, square, -scaled)
  claim is_at_most(-2 * laid * scaled, square, square - square * laid * laid - scaled * scaled)

  // The claim, squared, says that `over * under` isn't negative.
  if laid != 0 {
    over = scaled * scaled - (laid - 1) * (laid - 1) * square
    under = (laid + 1) * (laid + 1) * square - scaled * scaled
    prove if laid > 0 { scaled >= 0 and over >= 0 and under >= 0 }
    if laid > 0 { mul_nonnegative(over, under) } else { mul_nonnegative(-over, -under) }
  }
}

proof fn error_of_difference(a: Int, a_scaled: Int, b: Int, b_scaled: Int, square: Int) {
  require square > 0, is_nearest(a, a_scaled, square), is_nearest(b, b_scaled, square)
  claim is_at_most(a - b - 1, square, a_scaled - b_scaled)

  add_sides(2 * a - 1, 2 * a_scaled, -2 * b - 1, -2 * b_scaled, square)
}

proof fn lengths_are_close(u: Int, v: Int, x: Int, y: Int, square: Int, drawn: Int) {
  require square > 0, x * x + y * y == square * drawn
  require is_at_most(u - 1, square, x), is_at_most(-u - 1, square, -x)
  require is_at_most(v - 1, square, y), is_at_most(-v - 1, square, -y)
  claim differ_only_by_rounding(drawn, u * u + v * v)

  square_the_error(u, x, square)
  square_the_error(v, y, square)
  add_sides(
    -2 * u * x,
    square - square * u * u - x * x,
    -2 * v * y,
    square - square * v * v - y * y,
    square,
  )
  laid = u * u + v * v
  dot = u * x + v * y
  cauchy_schwarz(u, v, x, y)
  drop_the_root(dot, square, drawn, laid)
}

proof fn drop_the_root(dot: Int, square: Int, drawn: Int, laid: Int) {
  require square > 0, drawn >= 0, laid >= 0, dot * dot <= laid * square * drawn
  require is_at_most(-2 * dot, square, -square * (drawn + laid - 2))
  claim differ_only_by_rounding(drawn, laid)
}

proof fn two_points_keep_their_distance(
  grain: Edge,
  laid: Placement,
  a: Point,
  b: Point,
  a_spot: Point,
  b_spot: Point,
) {
  require grain.from != grain.to, falls_at(grain, laid, a, a_spot), falls_at(grain, laid, b, b_spot)
  claim differ_only_by_rounding(squared_distance(a, b), squared_distance(a_spot, b_spot))

  square = squared_distance(grain.from, grain.to)
  ((ax, ay), (bx, b_y)) = (from_drawn_arrow(grain, a), from_drawn_arrow(grain, b))
  ((au, av), (bu, bv)) = (from_laid_arrow(laid, a_spot), from_laid_arrow(laid, b_spot))
  error_of_difference(au, ax, bu, bx, square)
  error_of_difference(bu, bx, au, ax, square)   // This bounds it from the other side.
  error_of_difference(av, ay, bv, b_y, square)  // These two do the same across the arrow.
  error_of_difference(bv, b_y, av, ay, square)  // It takes both sides here too.
  lengths_are_close(au - bu, av - bv, ax - bx, ay - b_y, square, squared_distance(a, b))
  prove (au - bu) * (au - bu) + (av - bv) * (av - bv) == squared_distance(a_spot, b_spot)
}
