import ./samples { point_text }

// The layout's own check runs in each of these, and panics if a rule is broken.
fn length_of(cloth: Str, pieces: Str, tries: Size = 0) -> Int {
  nest(samples.job(cloth, pieces), Effort { grid: millimeters.one, tries }).length / millimeters.one
}

fn squares(cut: Str) -> Text { samples.piece("square", cut, 5, "0,0 40,0 40,40 0,40") }

test "squares that fill the cloth waste none of it" {
  expect length_of("width 100", squares("4")) == 100
  expect length_of("width 50", squares("1 pair")) == 100
}

// Staggered by 49 across, the seam lines' corners need 4.36 along to be 10 apart. In lanes of 1 mm
// they need 6, since each corner reaches 3 into the lane that they share.
test "squares that can't quite lie side by side tuck in their rounded corners" {
  expect length_of("width 99.99", squares("4")) == 3 * 46 + 50
}

test "a piece with no allowance can be as wide as the cloth" {
  expect length_of("width 40", samples.piece("a", "1", 0, "0,0 40,0 40,40 0,40")) == 40
}

test "a piece that's wider than the cloth is refused, and not turned across it" {
  expect length_of(
    "width 49.99; two-way",
    samples.piece("a", "1", 5, "0,0 9,0 9,40 0,40"),
  ) fails :too_wide("a", 5000)
}

test "a piece goes beside a flaw if it can, and else past it" {
  expect length_of("width 100; flaw 20,20 margin 5", squares("1")) == 50
  expect length_of("width 50; flaw 20,20 margin 5", squares("1")) == 75
  expect length_of("width 50; flaw 9000,20 margin 5", squares("1")) == 50
}

test "a small piece goes into a large one's notch" {
  arch = samples.piece("arch", "1", 0, "0,0 200,0 200,100 150,100 150,30 50,30 50,100 0,100")
  expect length_of("width 100", arch + squares("1")) == 200
}

test "wedges interlock only on two-way cloth" {
  wedges = samples.piece("wedge", "2", 1, "0,0 100,0 0,50")
  expect length_of("width 52", wedges) == 204
  expect length_of("width 52; two-way", wedges) <= 110
}

// Largest first puts the two large ones in one row, where a large and two small would fill it.
test "the search finds a better order than largest first" {
  large = samples.piece("large", "2", 1, "0,0 48,0 48,38 0,38")
  small = samples.piece("small", "4", 1, "0,0 48,0 48,28 0,28")
  expect length_of("width 100", large + small) == 150
  expect length_of("width 100", large + small, tries: 200) == 100
}

test "the same seed gives the same layout" {
  job = samples.job("width 100; two-way", samples.flag("a", "3 pairs"))
  effort = Effort { grid: 200, tries: 100, seed: 7 }
  expect nest(job, effort).placements == nest(job, effort).placements
}

// Two squares, with the first one's top left corner matched to this point of the second.
fn matched_squares(point: Str) -> Text {
  squares("1").replace("square", "a")
    + "point p 0,0\n"
    + squares("1")
    + "point p {point}\n"
    + "match a.p square.p"
}

test "a match costs only as much cloth as the repeat asks" {
  expect length_of("width 50; repeat-along 63.5", matched_squares("0,0")) == 114
  expect length_of("width 100; repeat-along 63.5", matched_squares("0,0")) == 50
  expect length_of("width 100; repeat-along 63.5; repeat-across 60", matched_squares("0,0")) == 114
}

test "a match that only fits between the grid's lanes is found" {
  expect length_of("width 60.25; repeat-across 500", matched_squares("0,10.25")) == 100
  expect length_of(
    "width 60.24; repeat-across 500",
    matched_squares("0,10.25"),
  ) fails :matched_off_cloth("a")
}

// README.md says to give twice the width for a border. Just the width would make its edges alike.
test "a border's two edges aren't the same place in its design" {
  hems = samples.piece("skirt", "1 pair", 0, "0,0 40,0 40,60 0,60")
    + "point hem 0,60\nmatch skirt.left.hem skirt.right.hem"
  expect length_of("width 100; repeat-across 200", hems) fails :matched_off_cloth(_)
  expect length_of("width 100; repeat-across 100", hems) == 81
}

test "one group of matched pieces leaves another its own place across the cloth" {
  other_way = matched_squares("0,10.25")
    .replace("match a.p square.p", "match d.p c.p")
    .replace("piece a", "piece c")
    .replace("piece square", "piece d")
  expect length_of("width 60.25; repeat-across 500", matched_squares("0,10.25") + "\n" + other_way)
    == 200
}

// A flag whose tip is matched with its own square corner, on cloth with a flaw at that tip.
fn self_matched(cut: Str, repeat: Str) -> Layout {
  flag = samples.flag("a", cut) + "point base 0,0\npoint tip 40,0\nmatch a.base a.tip"
  job = samples.job("width 40; reversible; flaw 45,5 margin 3; repeat-along {repeat}", flag)
  nest(job, Effort { grid: millimeters.one, tries: 0 })
}

test "a piece that nearly meets itself may be turned over, and one that meets exactly isn't" {
  expect self_matched("1", "40.1").placements is [near] and near.facing.is_mirrored
  expect self_matched("1", "40").placements is [exact] and not exact.facing.is_mirrored
}

// Gores are sewn to each other, so one's tip has to meet the next one's corner.
test "copies of a piece that nearly meets itself are kept alike" {
  expect self_matched("2", "40.1").placements is [a, b]
    and (a.anchor.x - b.anchor.x) % 4010 == 0
    and not (a.facing.is_mirrored or b.facing.is_mirrored)
}

// The two center seams and the left waist leave the right waist 0.05 mm out.
test "a match of two pairs may close a ring with its right hands" {
  pieces = samples.flag("a", "1 pair")
    + "point p 0,0\n"
    + samples.flag("b", "1 pair")
    + "point p 0,0\npoint q 0.05,0\n"
    + "match a.left.p a.right.p\nmatch b.left.p b.right.q\n"
  layouts = ["match a.p b.p", "match a.left.p b.left.p"].map(waist => {
    nest(samples.job("width 200; repeat-along 60", pieces + waist), Effort { grid: 100, tries: 0 })
  })

  expect layouts[0].placements == layouts[1].placements
}

test "a piece fits between two borders, even off the grid" {
  expect length_of("width 100; border top 20.25; border bottom 29.75", squares("2")) == 100
  expect length_of(
    "width 100; border top 20.26; border bottom 29.75",
    squares("2"),
  ) fails :in_border("square", 5000)
}

test "a matched piece leaves the others room between the borders" {
  cloth = "width 100; two-way; repeat-across 500; border top 9.5; border bottom"
  expect length_of("{cloth} 30.25", matched_squares("0,10.25")) == 100
  expect length_of("{cloth} 30.26", matched_squares("0,10.25")) fails :matched_out_of_place(_, _)
}

// Returns how far across the cloth each arrow's tail is, in order.
fn levels_of(cloth: Str, pieces: Str, grid: Positive = 100) -> List<Int> {
  layout = nest(samples.job(cloth, pieces), Effort { grid, tries: 0 })
  layout.placements.map(laid => laid.anchor.y).sorted()
}

test "a hem's allowance needs no cloth, whatever the grid" {
  skirt = samples.skirt("a", "1")
  expect levels_of("width 45; border bottom 45", skirt, each(10, 37, 700, 10_000)) == [500]
  expect levels_of("width 44.99; border bottom 9", skirt) fails :too_wide("a", 4500)
}

test "a hem is turned or mirrored to the scallops only if the cloth permits it" {
  skirt = samples.skirt("a", "1")
  expect levels_of("width 99; border top 9; {each("two-way", "reversible")}", skirt) == [4000]
  expect levels_of("width 99; border top 9", skirt) fails :hem_faces_away("a")

  crosswise = skirt + "crosswise"
  expect levels_of("width 99; border top 9; reversible", crosswise) fails :hem_faces_away("a")
}

test "each copy takes either border, and stays out of the other" {
  skirts = samples.skirt("a", "2")
  cloth = "width 90; two-way"
  expect levels_of("{cloth}; border top 45; border bottom 45", skirts) == [4000, 5000]
  expect levels_of("{cloth}; border top 45.01; border bottom 45", skirts) == [4000, 4000]
  expect levels_of("{cloth}; border top 45; border bottom 45.01", skirts) == [5000, 5000]
  expect levels_of("{cloth}; border top 46; border bottom 46", skirts) fails :in_border(_, _)
}

test "a matched piece follows a hem off the grid, and turns with it" {
  pieces =
    samples.skirt("a", "1") + "point p 0,0\n" + squares("1") + "point p 0,0.25\nmatch a.p square.p"
  cloth = "width 100; two-way; border top 9; repeat-across"
  expect levels_of("{cloth} 25", pieces) == [4000, 9025]
  expect levels_of("{cloth} 54.75", pieces) == [4000, 9500]
  expect levels_of("{cloth} 54.76", pieces) fails :matched_out_of_place(["a", "square"], false)
}

test "matched hands can't be turned apart to reach one border" {
  skirts = samples.skirt("a", "1 pair") + "point p 0,0\n"
  cloth = "width 100; two-way; border top 9; repeat-along 60"
  expect levels_of(cloth, skirts) == [4000, 4000]

  matched = skirts + "match a.left.p a.right.p"
  expect levels_of(cloth, matched) fails :matched_out_of_place(["a"], false)
}

test "a hem keeps its allowance from a flaw that's past the edge" {
  cloth = "width 45; border bottom 9; flaw 20,48 margin 3"
  expect length_of(cloth, samples.skirt("a", "1")) == 73
}

test "a sliver's hem takes whichever edge its match leaves it" {
  sliver = samples.piece("a", "1", 1, "0,0 60,0.01 100,0.01", grain: "0,0 100,0.01")
    + "hem 0,0 100,0.01\npoint p 0,0\n"
  pieces = sliver + samples.skirt("b", "1") + "point p 0,40\nmatch a.p b.p"
  expect levels_of("width 99; border top 9; border bottom 9; repeat-across 500", pieces)
    == [5900, 9900]
}

test "copies with a motif aren't kept alike in a direction that it leaves free" {
  pieces = squares("2") + "point p 0,0\nmotif square.p"
  cloth = "repeat-along 70; repeat-across 70"
  expect length_of("width 100; {cloth}", "{pieces} 5,any") == 50
  expect length_of("width 50; {cloth}", "{pieces} any,5") == 100
}

test "a motif keeps its whole group from being turned to a border" {
  pieces = samples.skirt("a", "1") + "point p 0,0\n" + squares("1") + "point p 0,0\n"
  lines = "match a.p square.p\nmotif {each("a", "square")}.p 7,any"
  expect length_of(
    "width 99; two-way; reversible; repeat-along 50; border top 9",
    pieces + lines,
  ) fails :hem_faces_away("a")
}

test "a motif across the cloth has to agree with a hem" {
  skirt = samples.skirt("a", "1") + "point p 0,0\nmotif a.p any,"
  cloth = "width 99.5; repeat-across 25; border bottom 9"
  expect levels_of(cloth, skirt + "9.5") == [5950]
  expect levels_of(cloth, skirt + "9.51") fails :motif_out_of_reach("a")
}

// Turned over, it's measured from the arrow's other end, and a miss of 0.1 mm rounds to 0.11 mm.
test "a piece isn't turned over to a border if that breaks its match with itself" {
  piece = samples.piece("a", "1", 1, "0,0 120,33 130,100 0,100", grain: "0,0 40,11")
    + "crosswise\nhem 0,0 120,33\npoint p 5,20\npoint q 83,87\nmatch a.p a.q"
  cloth = "width 200; reversible; repeat-along 93.08; border top 9; flaw 20,80 margin 3"
  job = samples.job(cloth, piece)
  expect nest(job, Effort { grid: 100, tries: 200 }).placements is [laid]
    and not laid.facing.is_mirrored
}

test "an `arrow` line is kept even where a turn would save cloth" {
  wedges = samples.piece("wedge", "2", 1, "0,0 100,0 0,50") + "arrow {each("bolt", "cut-end")}"
  expect length_of("width 52; two-way", wedges, tries: 200) == 204
}

test "`arrow cut-end` is refused on one-way cloth, and `arrow bolt` isn't" {
  cloth = each("width 50", "width 50; reversible")
  piece = squares("1") + each("", "crosswise\n")
  expect length_of(cloth, piece + "arrow bolt") == 50
  expect length_of(cloth, piece + "arrow cut-end") fails :arrow_against_nap("square")
}

test "`arrow cut-end` is refused if a motif is on the piece or on one that it's matched with" {
  cloth = "width 100; two-way; repeat-along 60"
  pieces = matched_squares("0,0") + "\nmotif {each("a", "square")}.p 5,any\narrow"
  expect length_of(cloth, "{pieces} bolt") == 50
  expect length_of(cloth, "{pieces} cut-end") fails :arrow_against_motif("square")
}

test "an `arrow` line can keep a hem from the scallops, but not a piece from being turned over" {
  skirt = samples.skirt("a", "1")
  cloth = "width 99; two-way; border top 9"
  expect levels_of(cloth, skirt + "arrow cut-end") == [4000]
  expect levels_of(cloth, skirt + "arrow bolt") fails :hem_faces_away("a")
  expect levels_of("{cloth}; reversible", skirt + "arrow bolt") == [4000]
}

// Returns whether each piece is turned, in the job's order and with a left before a right.
fn turns_of(cloth: Str, pieces: Str) -> List<Bool> {
  layout = nest(samples.job(cloth, pieces), Effort { grid: 100, tries: 0 })
  layout.placements
    .sorted_by(laid => (laid.piece, laid.facing.is_mirrored))
    .map(laid => laid.facing.is_turned)
}

fn flag_with(name: Str, cut: Str, line: Str) -> Text {
  samples.flag(name, cut) + "point p 0,0\n{line}\n"
}

test "an `arrow` line settles a whole chain of matches, unless another one opposes it" {
  cloth = "width 100; two-way; repeat-along 60; match a.p b.p; match b.p c.p"
  pieces = flag_with("a", "1", "arrow cut-end") + flag_with("b", "2", "")
  expect turns_of(cloth, pieces + flag_with("c", "1", each("", "arrow cut-end")))
    == [true, true, true, true]
  expect turns_of(cloth, pieces + flag_with("c", "1", "arrow bolt")) fails :arrows_opposed("c", "a")
}

test "the hands of a pair with no line may follow opposite `arrow` lines" {
  cloth = "width 100; two-way; repeat-along 60; match a.p b.left.p; match b.right.p c.p"
  pieces = flag_with("a", "1", "arrow cut-end")
    + flag_with("b", "1 pair", "")
    + flag_with("c", "1", "arrow bolt")
  expect turns_of(cloth, pieces) == [true, true, false, false]
}

type Coordinate = Int where 0 <= it <= 2500
type Spot = (Coordinate, Coordinate)
type Allowance = Int where 0 <= it <= 3
type Grid = Int where 30 <= it <= 400
type Repeat = Int where 100 <= it <= 4500  // This leaves each piece a place across the cloth.

type Sketch {
  corners: (Spot, Spot, Spot, Spot),
  grain: Spot,
  allowance: Allowance,
  is_pair: Bool,
  is_matched: Bool,
}

type Sketches = List<Sketch> where it.size <= 4
type Flaws = List<(Spot, Spot, Allowance)> where it.size <= 3

// Each corner keeps to its own quadrant, so the outline never crosses itself.
fn Sketch.text(self, name: Str) -> Text {
  (a, b, c, d) = @corners
  corners = [
    point_text(a.0 + 9, a.1 + 9),
    point_text(-b.0 - 9, b.1 + 9),
    point_text(-c.0 - 9, -c.1 - 9),
    point_text(d.0 + 9, -d.1 - 9),
  ]
  grain = "-1,5 {point_text(@grain.0, @grain.1)}"
  cut = if @is_pair { "1 pair" } else { "1" }
  piece = samples.piece(name, cut, @allowance, corners.join(" "), grain)
  if not @is_matched { return piece }

  hand = if @is_pair { ".right" } else { "" }
  "{piece}point p {corners[0]}\nmatch {name}{hand}.p flag.p\n"
}

test "any job whose pieces fit across the cloth gets a layout that passes the check" (
  sketches: Sketches,
  flaws: Flaws,
  is_two_way: Bool,
  is_reversible: Bool,
  repeat: (Repeat, Repeat?),
  grid: Grid,
  seed: u64,
) {
  var cloth = "width 125.5; repeat-along {millimeters.show(repeat.0)}"
  if repeat.1 is some(across) { cloth += "; repeat-across {millimeters.show(across)}" }
  if is_two_way { cloth += "; two-way" }
  if is_reversible { cloth += "; reversible" }
  for (from, to, margin) in flaws {
    cloth += "; flaw {point_text(from.0, from.1)} {point_text(to.0, to.1)} margin {margin}"
  }

  var pieces = samples.flag("flag", "2") + "point p 3.33,7.77\n"
  for index, sketch in sketches { pieces += sketch.text("piece{index}") }
  expect nest(samples.job(cloth, pieces), Effort { grid, tries: 32, seed }).placements.size
    == 2 + sketches.size + sketches.count(sketch => sketch.is_pair)
}
