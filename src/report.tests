import ./geometry { Point }
import ./placement { Facing }
import ./samples

fn laid(piece: Size, x: Int, is_turned: Bool, is_mirrored: Bool) -> Placement {
  Placement { piece, facing: Facing { is_turned, is_mirrored }, anchor: Point { x, y: 5025 } }
}

test "a row says how its piece lies, for every facing of a pair and of a single piece" {
  pieces = samples.flag("cuff", "2 pairs") + samples.flag("tab", "4")
  job = samples.job("width 100.5; two-way; reversible", pieces)
  placements = [
    laid(1, 5000, is_turned: true, is_mirrored: true),
    laid(0, 15_000, is_turned: false, is_mirrored: true),
    laid(1, 25_000, is_turned: false, is_mirrored: false),
    laid(0, 35_000, is_turned: true, is_mirrored: false),
    laid(0, 45_001, is_turned: true, is_mirrored: true),
    laid(1, 55_010, is_turned: true, is_mirrored: false),
    laid(0, 65_000, is_turned: false, is_mirrored: false),
    laid(1, 75_000, is_turned: false, is_mirrored: true),
  ]

  expected = """
    Unroll 795 mm of cloth 100.5 mm wide.

    piece            arrow's tail  arrow points
    cuff left        350,50.25     to the cut end
    cuff left        650,50.25     to the bolt
    cuff right       150,50.25     to the bolt
    cuff right       450.01,50.25  to the cut end
    tab              250,50.25     to the bolt
    tab              550.1,50.25   to the cut end
    tab (turn over)  50,50.25      to the cut end
    tab (turn over)  750,50.25     to the bolt

    """
  expect text(Layout.check(job, placements, 79_500)) == expected
}
