// Samples the inside of a piece by rows that run along the cloth. An arrow and a name are each put
// at the best of these samples.
import ./geometry { Edge, Patch, Point }

// The samples divide a piece's width, and each stretch of a row, into this many parts.
const parts_across = 24
const parts_along = 12

// A part of a row that's inside a piece. It runs from its start toward the bolt.
pub data Stretch { start: Point, length: Int }

// A row seldom crosses the outline at a whole unit, so a stretch's ends have to be rounded.
pub type Rounding =
  // An arrow may fill its stretch, and both its ends have to be on the piece.
  | inward

  // A name only needs places to try, and tests each one. So an end may be a unit off either way.
  | rough

// Returns the y of evenly spaced rows between the top and the bottom of a piece's outline.
pub fn evenly_spaced(patch: Patch) -> List<Int> {
  bounds = Patch { ..patch, margin: 0 }.bounds()
  List.filled_by(parts_across - 1, row => bounds.top + bounds.width() * (row + 1) / parts_across)
}

pub fn stretches_at(edges: [Edge], y: Int, rounding: Rounding) -> List<Stretch> {
  crossings =
    edges.filter(edge => edge.crosses_level(y)).map(edge => crossing(edge, y, rounding)).sorted()

  var found = List<Stretch>()
  for pair in crossings.chunks(2) {
    (start, end) = (pair[0].1, pair[1].0)
    found.push(Stretch { start: Point { x: start, y }, length: end - start })
  }

  found
}

// Returns the x at which a stretch would end at this edge, and the x at which one would start.
fn crossing(edge: Edge, y: Int, rounding: Rounding) -> (Int, Int) {
  require edge.crosses_level(y)

  match rounding {
    :inward => {
      (scaled, rise) = ((y - edge.from.y).abs() * edge.vector().x, edge.vector().y.abs())
      (edge.from.x + scaled.floor_div(rise), edge.from.x + scaled.ceil_div(rise))
    }
    :rough => {
      x = edge.x_at_level(y)
      (x, x)
    }
  }
}

// Returns evenly spread places for the middle of a line that's this long, and lies in the stretch.
pub fn Stretch.samples(self, line_length: Int = 0) -> List<Point> {
  List.filled_by(parts_along - 1, step => {
    slide = (@length - line_length) * (step + 1) / parts_along
    Point { ..@start, x: @start.x + slide + line_length / 2 }
  })
}

test "an inward stretch stays between slanted sides, and a rough one may pass them" {
  spots = [(0, 0), (10, 0), (7, 9), (3, 9)]
  edges = Patch { corners: spots.map(((x, y)) => Point { x, y }), margin: 0 }.edges()

  // This row crosses the sides at 1.33 and 8.67.
  expect stretches_at(edges, 4, :inward) == [Stretch { start: Point { x: 2, y: 4 }, length: 6 }]
  expect stretches_at(edges, 4, :rough) == [Stretch { start: Point { x: 2, y: 4 }, length: 7 }]
}
