import ./placement { Facing }
import ./samples

// Lays one piece with the tail of its grain at the origin.
fn arrow_of(outline: Str, grain: Str = "0,0 1,0", is_turned: Bool = false) -> Arrow {
  job = samples.job("width 999", samples.piece("a", "1", 0, outline, grain))
  laid = Placement { piece: 0, facing: Facing { is_turned }, anchor: Point { x: 0, y: 0 } }
  place(job, laid, laid.patch(job))
}

fn level_line(from: Int, to: Int, y: Int) -> Edge {
  Edge { from: Point { x: from, y }, to: Point { x: to, y } }
}

const sash = "0,0 300,0 300,100 0,100"

test "a grain is drawn as it's written just if it's 20 mm or more, and on its piece" {
  expect arrow_of(sash, each("9,9 29,9", "0,0 20,0", "0,0 12,16"))
    == Arrow { shaft: level_line(0, 2000, 0), is_moved: false }
  expect arrow_of(sash, each("9,9 28.99,9", "0,0 14.14,14.14", "-0.01,9 99,9")).is_moved
  expect arrow_of("0,0 90,0 90,90 45,30 0,90", "5,50 85,50").is_moved
}

test "a grain that ends on a slanted side is kept, however it's rounded" {
  y = each(1..60)
  expect not arrow_of("0,0 70,0 0,70", "3,1 {70 - y},{y}").is_moved
}

test "a moved arrow goes in the middle of a roomy piece, and points as it's laid" {
  expect arrow_of(sash).shaft == level_line(12_000, 18_000, 5000)
  expect arrow_of(sash, is_turned: true).shaft == level_line(-12_000, -18_000, -5000)
}

test "a thin branch is found if it's the only room for 20 mm" {
  shaft = arrow_of("0,0 8,0 8,101 30,101 30,103 8,103 8,600 0,600").shaft
  expect shaft.vector().x == 2000 and shaft.from.y == 10_200
}

test "an arrow is shorter and finer only if no line of 20 mm fits inside its piece" {
  expect arrow_of("0,0 20,0 20,99 0,99").shaft.vector().x == 2000
  expect arrow_of("0,0 10,-1 20,0 10,2").shaft == level_line(0, 2000, 0)
  expect arrow_of("0,0 19.99,0 19.99,99 0,99").shaft.vector().x == 1499

  short = arrow_of("0,0 4,0 4,99 0,99")
  expect short.shaft.vector().x == 300 and short.thickness() == 30
}

test "even a speck has an arrow with a head" {
  arrow = arrow_of(each("0,0 0.01,0 0,0.01", "0,0 99,0 0,0.01"))
  expect arrow.shaft == level_line(0, 10, 0) and arrow.thickness() == 1
  expect arrow.barbs() == [Point { x: 7, y: 1 }, Point { x: 7, y: -1 }]
}
