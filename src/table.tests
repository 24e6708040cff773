import random
import ./geometry { Point }
import ./layout { Layout }
import ./millimeters { show }
import ./placement { Placement }
import ./samples

// Tries a job's only piece at each edge of cloth that's 400 wide, and in the middle.
fn passes_check(job: Job, facing: Facing) -> Bool {
  [0, 20_000, 40_000].any(y => {
    laid = Placement { piece: 0, facing, anchor: Point { x: 20_000, y } }
    _ = Layout.check(job, [laid], 40_000) catch _ { return false }
    true
  })
}

test "a piece that nearly meets itself may lie in just the ways that pass the check" (seed: u64) {
  var rng = random.new(seed)
  spots = List.filled_by(3, _ => Point { x: 100 + rng.below(3000), y: rng.below(6000) - 3000 })
  words = spots.map(spot => samples.point_text(spot.x, spot.y))
  (head, p, q) = (words[0], words[1], words[2])
  piece = samples.piece("a", "1", 60, "0,0 {head} 0,30", grain: "0,0 {head}")
    + "point p {p}\npoint q {q}\n{each("", "crosswise")}\n{each("", "hem 0,0 {head}")}\n"
  cloth = "width 400; two-way; reversible; border top 0; border bottom 0"

  // The repeat is chosen so that the piece misses by about 0.1 mm when it's right side up.
  drawn = samples.job(cloth, piece).pieces[0]
  gap = Facing {}.offset(drawn, spots[1]).minus(Facing {}.offset(drawn, spots[2]))
  (way, distance) = each(("along", gap.x.abs()), ("across", gap.y.abs()))
  if distance < 100 { return }

  miss = each(-11, -10, -9, 9, 10, 11)
  job = samples.job("{cloth}; repeat-{way} {show(distance + miss)}", piece + "match a.p a.q")
  if miss.abs() > 10 {
    expect Table(job, 1000) fails :ring_misses(_, _)
    return
  }

  offered = Table(job, 1000).poses.map(pose => pose.stencil.facing)
  for is_turned in [false, true] {
    for is_mirrored in [false, true] {
      facing = Facing { is_turned, is_mirrored }
      expect offered.has(facing) == passes_check(job, facing)
    }
  }
}
