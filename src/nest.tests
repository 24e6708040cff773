import ./marker { TooWide }
import ./samples

// The layout's own check runs in each of these, and panics if a rule is broken.
fn length_of(cloth: Str, pieces: Str) -> Int {
  nest(samples.job(cloth, pieces), millimeters.one).length / millimeters.one
}

fn squares(cut: Str) -> Text { samples.piece("square", cut, 5, "0,0 40,0 40,40 0,40") }

test "squares that fill the cloth waste none of it" {
  expect length_of("width 100", squares("4")) == 100
  expect length_of("width 50", squares("1 pair")) == 100
}

// Staggered by 49 across, the seam lines' corners need 4.36 along to be 10 apart. In lanes of 1 mm
// they need 6, since each corner reaches 3 into the lane that they share.
test "squares that can't quite lie side by side tuck in their rounded corners" {
  expect length_of("width 99.99", squares("4")) == 3 * 46 + 50
}

test "a piece with no allowance can be as wide as the cloth" {
  expect length_of("width 40", samples.piece("a", "1", 0, "0,0 40,0 40,40 0,40")) == 40
}

test "a piece that's wider than the cloth is refused, and not turned across it" {
  expect length_of(
    "width 49.99; two-way",
    samples.piece("a", "1", 5, "0,0 9,0 9,40 0,40"),
  ) fails TooWide { piece: "a", width: 5000 }
}

test "a piece goes beside a flaw if it can, and else past it" {
  expect length_of("width 100; flaw 20,20 margin 5", squares("1")) == 50
  expect length_of("width 50; flaw 20,20 margin 5", squares("1")) == 75
  expect length_of("width 50; flaw 9000,20 margin 5", squares("1")) == 50
}

test "a small piece goes into a large one's notch" {
  arch = samples.piece("arch", "1", 0, "0,0 200,0 200,100 150,100 150,30 50,30 50,100 0,100")
  expect length_of("width 100", arch + squares("1")) == 200
}

test "wedges interlock only on two-way cloth" {
  wedges = samples.piece("wedge", "2", 1, "0,0 100,0 0,50")
  expect length_of("width 52", wedges) == 204
  expect length_of("width 52; two-way", wedges) <= 110
}

type Coordinate = Int where 0 <= it <= 2500
type Spot = (Coordinate, Coordinate)
type Allowance = Int where 0 <= it <= 3
type Grid = Int where 30 <= it <= 400
type Sketch { corners: (Spot, Spot, Spot, Spot), grain: Spot, allowance: Allowance, is_pair: Bool }
type Sketches = List<Sketch> where it.size <= 4
type Flaws = List<(Spot, Spot, Allowance)> where it.size <= 3

fn spot_text(spot: Spot) -> Text { "{millimeters.show(spot.0)},{millimeters.show(spot.1)}" }

// Each corner keeps to its own quadrant, so the outline never crosses itself.
fn Sketch.text(self, name: Str) -> Text {
  show = millimeters.show(_)
  (a, b, c, d) = @corners
  outline = "{show(a.0 + 9)},{show(a.1 + 9)} {show(-b.0 - 9)},{show(b.1 + 9)}"
    + " {show(-c.0 - 9)},{show(-c.1 - 9)} {show(d.0 + 9)},{show(-d.1 - 9)}"
  samples.piece(name, if @is_pair { "1 pair" } else { "1" }, @allowance, outline)
    .replace("grain 0,0 1,0", "grain -1,5 {spot_text(@grain)}")
}

test "any job whose pieces fit across the cloth gets a layout that passes the check" (
  sketches: Sketches,
  flaws: Flaws,
  is_two_way: Bool,
  is_reversible: Bool,
  grid: Grid,
) {
  var cloth = "width 80.5", pieces = samples.flag("flag", "1")
  if is_two_way { cloth += "; two-way" }
  if is_reversible { cloth += "; reversible" }
  for (from, to, margin) in flaws {
    cloth += "; flaw {spot_text(from)} {spot_text(to)} margin {margin}"
  }

  for index, sketch in sketches { pieces += sketch.text("piece{index}") }
  expect nest(samples.job(cloth, pieces), grid).placements.size
    == 1 + sketches.size + sketches.count(sketch => sketch.is_pair)
}
