import ./placement { Facing }
import ./samples

fn drawn(name: Str, more_lines: Str = "") -> Text {
  job = samples.job("width 100; flaw 60,90 margin 3", samples.flag(name, "1 pair") + more_lines)
  left = Placement { piece: 0, facing: Facing {}, anchor: Point { x: 500, y: 500 } }
  right = Placement {
    piece: 0,
    facing: Facing { is_mirrored: true },
    anchor: Point { x: 6000, y: 5000 },
  }

  svg(Layout.check(job, [left, right], 10_500))
}

test "each piece is drawn where it lies, with its allowance and its hand" {
  picture = drawn("cuff")
  expect picture.contains(
    "points='5,5 45,5 5,35' fill='#333333' stroke='#333333' stroke-width='10'"
  )
  expect picture.contains(
    "points='60,50 100,50 60,20' fill='#333333' stroke='#333333' stroke-width='10'"
  )
  expect picture.count(">cuff left<") == 1 and picture.count(">cuff right<") == 1
  expect picture.contains("Unroll 105 mm of cloth 100 mm wide.")
}

test "a flaw is drawn with its margin" {
  expect drawn("a").contains("<circle cx='60' cy='90' r='3' fill='#d62828'/>")
}

expect drawn("<b>&").contains(">&lt;b&gt;&amp; left<")

test "matched points are marked" {
  picture = drawn("a", "point tip 40,0\nrepeat-along 55\nmatch a.left.tip a.right.tip")
  expect picture.count("#1d4ed8") == 2
  expect picture.contains("<circle cx='45' cy='5'") and picture.contains("<circle cx='100' cy='50'")
}
