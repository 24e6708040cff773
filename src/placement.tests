import ./samples

type Coordinate = Int where -10_000_000 <= it <= 10_000_000
type Spot = (Coordinate, Coordinate)

fn point(spot: Spot) -> Point { Point { x: spot.0, y: spot.1 } }

fn mirror_image(spot: Spot) -> Point { Point { x: -spot.0, y: spot.1 } }

fn distance(a: Point, b: Point) -> F64 { F64(a.minus(b).dot(a.minus(b))).sqrt() }

test "a piece that's drawn upright is laid with its arrow along the cloth" {
  piece = samples.job("width 99", samples.flag("a", "1", grain: "0,0 0,5")).pieces[0]
  expect Facing {}.offset(piece, Point { x: 10, y: 30 }) == Point { x: 30, y: -10 }
  expect Facing { is_turned: true }.offset(piece, Point { x: 10, y: 30 }) == Point { x: -30, y: 10 }
  expect Facing { is_mirrored: true }.offset(piece, Point { x: 10, y: 30 })
    == Point { x: 30, y: 10 }
}

test "any grain ends up along the cloth, and distances change only by rounding" (
  tail: Spot,
  head: Spot,
  a: Spot,
  b: Spot,
  facing: Facing,
) {
  if tail == head { return }
  flag = samples.job("width 99", samples.flag("a", "1")).pieces[0]
  piece = Piece { ..flag, grain: Edge { from: point(tail), to: point(head) } }

  arrow = facing.offset(piece, point(head))
  expect arrow.y == 0 and arrow.x.sign() == if facing.is_turned { -1 } else { 1 }

  laid = distance(facing.offset(piece, point(a)), facing.offset(piece, point(b)))
  expect (laid - distance(point(a), point(b))).abs() < 1.5
}

test "only a mirror changes which way round the outline goes" (facing: Facing) {
  grain = each("0,0 1,0", "0,0 0,1", "5,5 -2,9")
  job = samples.job("width 99", samples.flag("a", "1", grain))
  laid = Placement { piece: 0, facing, anchor: Point { x: 7, y: 9 } }.patch(job)
  expect (laid.twice_signed_area().sign() != job.pieces[0].shape.twice_signed_area().sign())
    == facing.is_mirrored
}

test "a crosswise piece that's mirrored lies as its mirror image would, with the arrow swapped" (
  tail: Spot,
  head: Spot,
  spot: Spot,
  is_turned: Bool,
) {
  if tail == head { return }
  flag = samples.job("width 99", samples.flag("a", "1")).pieces[0]
  plain = Piece { ..flag, grain: Edge { from: point(tail), to: point(head) } }
  crosswise = Piece { ..plain, is_crosswise: true }
  image = Piece { ..flag, grain: Edge { from: mirror_image(head), to: mirror_image(tail) } }

  (left, right) = (Facing { is_turned }, Facing { is_turned, is_mirrored: true })
  expect left.offset(crosswise, point(spot)) == left.offset(plain, point(spot))
  expect right.offset(crosswise, point(spot)) == left.offset(image, mirror_image(spot))
  expect right.offset(crosswise, point(spot)).y == left.offset(crosswise, point(spot)).y
}

// This point is a hair less than 9,000,001.5 along the arrow, which a float can't tell from that.
test "a point that's nearly halfway between two units goes to the nearer" {
  flag = samples.flag("a", "1", grain: "0,0 90000.01,0.01")
  piece = samples.job("width 99", flag).pieces[0]
  expect Facing {}.offset(piece, Point { x: 9_000_001, y: 4_500_001 }).x == 9_000_001
}
