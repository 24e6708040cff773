import ./placement { Facing }
import ./samples

fn drawn(name: Str, more_lines: Str = "") -> Text {
  job = samples.job("width 100; flaw 60,90 margin 3", samples.flag(name, "1 pair") + more_lines)
  left = Placement { piece: 0, facing: Facing {}, anchor: Point { x: 500, y: 500 } }
  right = Placement {
    piece: 0,
    facing: Facing { is_mirrored: true },
    anchor: Point { x: 6000, y: 5000 },
  }

  svg(Layout.check(job, [left, right], 10_500))
}

test "each piece is drawn where it lies, with its allowance and its hand" {
  picture = drawn("cuff")
  expect picture.contains(
    "points='5,5 45,5 5,35' fill='#333333' stroke='#333333' stroke-width='10'"
  )
  expect picture.contains(
    "points='60,50 100,50 60,20' fill='#333333' stroke='#333333' stroke-width='10'"
  )
  expect picture.count(">cuff left<") == 1 and picture.count(">cuff right<") == 1
  expect picture.contains("Unroll 105 mm of cloth 100 mm wide.")
}

test "a flaw is drawn with its margin" {
  expect drawn("a").contains("<circle cx='60' cy='90' r='3' fill='#d62828'/>")
}

expect drawn("<b>&").contains(">&lt;b&gt;&amp; left<")

test "matched points are marked" {
  picture = drawn("a", "point tip 40,0\nrepeat-along 55\nmatch a.left.tip a.right.tip")
  expect picture.count("#1d4ed8") == 2
  expect picture.contains("<circle cx='45' cy='5'") and picture.contains("<circle cx='100' cy='50'")
}

test "a motif's point has a mark of its own, which shows round a match's" {
  lines = "point tip 40,0\nrepeat-along 55\nmatch a.left.tip a.right.tip\n"
  picture = drawn("a", lines + "motif a.left.tip 100,any")
  expect picture.count("#15803d") == 1 and picture.contains(">Motif points are green.<")
  expect picture.contains(
    "<circle cx='45' cy='5' r='10' fill='#15803d'/>\n<circle cx='45' cy='5' r='6'"
  )
  expect not drawn("a", lines).contains(each("#15803d", "Motif"))
}

test "no mark is painted over a moved arrow" {
  picture = drawn("a", "point tip 40,0\nrepeat-along 55\nmatch a.left.tip a.right.tip")
  expect picture.cut_text("<polyline").0.count("#1d4ed8") == 2
}

// Draws one flag, whose arrow runs 30 mm from its square corner, with that corner at 50,50.
fn drawn_alone(cloth: Str, facing: Facing = Facing {}, allowance: Int = 5) -> Text {
  flag = samples.piece("a", "1", allowance, "0,0 40,0 0,30", grain: "0,0 30,0")
  laid = Placement { piece: 0, facing, anchor: Point { x: 5000, y: 5000 } }
  svg(Layout.check(samples.job("width 100; {cloth}", flag), [laid], 20_000))
}

test "an arrow points to the bolt unless its piece is turned, and its barbs trail its head" {
  is_mirrored = each(false, true)
  cloth = "two-way; reversible"
  expect drawn_alone(cloth, Facing { is_mirrored })
    .contains("<polyline points='50,50 80,50 70,55 80,50 70,45'")
  expect drawn_alone(cloth, Facing { is_turned: true, is_mirrored })
    .contains("<polyline points='50,50 20,50 30,45 20,50 30,55'")
}

test "a single piece is marked to be turned over just when it's mirrored" {
  facing = Facing { is_turned: each(false, true), is_mirrored: each(false, true) }
  expect drawn_alone("two-way; reversible", facing)
    .contains(if facing.is_mirrored { ">a (turn over)<" } else { ">a<" })
}

test "a spot or a streak is thickened to show, and a flaw's outline or a piece isn't" {
  picture = drawn_alone("flaw 9,9; flaw 9,20 30,20; flaw 9,70 30,70 9,90 margin 0.5", allowance: 0)
  expect picture.contains("<circle cx='9' cy='9' r='1.5' fill='#d62828'/>")
  expect picture.contains("'9,20 30,20' fill='#d62828' stroke='#d62828' stroke-width='3'")
  expect picture.contains("'9,70 30,70 9,90' fill='#d62828' stroke='#d62828' stroke-width='1'")
  expect picture.contains("'50,50 90,50 50,80' fill='#333333' stroke='#333333' stroke-width='0'")
  expect not picture.contains("stroke-dasharray")
}

// A viewer shows nothing at all of a file that has a character which XML forbids.
expect drawn(each("a\u{fffe}", "a\u{ffff}")).contains(">a\u{fffd} left<")

test "a piece with no allowance isn't inked over the edge of its neighbor" {
  job = samples.job("width 40", samples.piece("a", "2", 0, "0,0 39.9,0 39.9,40 0,40"))
  laid = [0, 4000].map(x => Placement { piece: 0, facing: Facing {}, anchor: Point { x, y: 0 } })
  expect svg(Layout.check(job, laid, 8000))
    .contains("'40,0 79.9,0 79.9,40 40,40' fill='#333333' stroke='#333333' stroke-width='0'")
}

// Draws one piece at the cloth's corner, and returns where its name is written, and how large.
fn name_on(name: Str, outline: Str) -> (F64, F64, F64) {
  job = samples.job("width 600", samples.piece(name, "1", 0, outline))
  laid = Placement { piece: 0, facing: Facing {}, anchor: Point { x: 0, y: 0 } }
  line = svg(Layout.check(job, [laid], 60_000)).lines().first_where(text => text.contains(name))
    else panic("the name is drawn")
  [x, y, size] = [1, 3, 5].map(part => line.split('\'').get(part)?.to_float() else panic("{line}"))
    else panic("there are three")
  (x, y, size)
}

// A letter is about 0.6 as wide as the font's size.
test "a long name on a small piece doesn't run onto its neighbors" {
  (x, _, size) = name_on("modesty-panel-tab", "0,0 40,0 40,25 0,25")
  reach = 17.0 * 0.6 * size / 2.0
  expect x - reach >= 0.0 and x + reach <= 40.0
}

test "a narrow facing that turns a corner has its name on it, at a size that can be read" {
  (x, y, size) = name_on("facing", "0,0 600,0 600,20 20,20 20,600 0,600")
  expect x > 20.0 and size <= y <= 20.0 and size >= 8.0
}

test "each border is shaded and explained, if there is one" {
  picture = drawn_alone("border top 12.5; border bottom 14")
  expect picture.contains("<rect y='0' width='200' height='12.5' fill='#d4a017'")
  expect picture.contains("<rect y='86' width='200' height='14' fill='#d4a017'")
  expect picture.contains("Borders are shaded gold")
  expect not drawn_alone("").contains(each("#d4a017", "Borders", "clipPath"))
}

// Draws one piece whose hem is at the top edge, 40 mm long.
fn drawn_hem(allowance: Int, outline: Str) -> Text {
  piece = samples.piece("a", "1", allowance, outline) + "hem 0,0 40,0"
  laid = Placement { piece: 0, facing: Facing {}, anchor: Point { x: 500, y: 0 } }
  svg(Layout.check(samples.job("width 100; border top 9", piece), [laid], 5000))
}

test "no line runs along a hem, and its piece is trimmed to the cloth" {
  picture = drawn_hem(each(0, 1, 5), "0,30 0,0 20,0 40,0")
  lines = picture.lines().filter(line => line.starts_with("<path"))
  expect lines.size >= 2 and lines.all(line => line.contains("d='M 5,30 L 5,0 M 45,0 L 5,30'"))
  expect not picture.lines().any(line => line.starts_with("<polygon") and line.contains("#333333"))
  expect picture.contains("<clipPath id='cloth'><rect width='50' height='100'/></clipPath>")
  expect picture.contains("<g clip-path='url(#cloth)'>\n<path")
}

test "an arch between a hem's corners is cut as usual" {
  expect drawn_hem(5, "0,0 20,15 40,0 20,30").contains("d='M 5,0 L 25,15 L 45,0 L 25,30 L 5,0'")
}
