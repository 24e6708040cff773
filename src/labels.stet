// Finds where to write a piece's name, so that it's inside the piece and clear of its lines.
import ./geometry { Edge, Patch, Point }

// The label's center, and how far it may reach above and below that.
pub data Room { center: Point, half_height: F64 }

const samples_each_way = 24

// `aspect` is the label's length divided by its height.
pub fn find_room(patch: Patch, arrow: Edge, aspect: F64) -> Room {
  lines = patch.edges() + [arrow]
  bounds = Patch { ..patch, margin: 0 }.bounds()

  // A piece that's too thin for any sample to be inside it is labeled at a corner.
  var best = Room { center: patch.corners[0], half_height: 0.0 }
  for row in 1..samples_each_way {
    for column in 1..samples_each_way {
      center = Point {
        x: bounds.left + bounds.length() * column / samples_each_way,
        y: bounds.top + bounds.width() * row / samples_each_way,
      }

      var half_height = F64.infinity()
      for line in lines {
        half_height = min(half_height, squeezed_distance(center, line, aspect))
      }

      if half_height > best.half_height and patch.encloses(center) {
        best = Room { center, half_height }
      }
    }
  }

  best
}

// Measures in a picture that's squeezed from the sides until the label is square.
fn squeezed_distance(point: Point, edge: Edge, aspect: F64) -> F64 {
  (x, y) = (F64(point.x - edge.from.x) / aspect, F64(point.y - edge.from.y))
  (run, rise) = (F64(edge.vector().x) / aspect, F64(edge.vector().y))
  if edge.from == edge.to { return x.hypot(y) }

  fraction = ((x * run + y * rise) / (run * run + rise * rise)).clamp(0.0, 1.0)
  (x - fraction * run).hypot(y - fraction * rise)
}

test "a label goes in the roomy part of a piece, beside its arrow" {
  spots = [(0, 0), (2400, 0), (2400, 2400), (2300, 2400), (2300, 600), (0, 600)]
  hook = Patch { corners: spots.map(((x, y)) => Point { x, y }), margin: 50 }
  arrow = Edge { from: Point { x: 0, y: 200 }, to: Point { x: 2400, y: 200 } }
  room = find_room(hook, arrow, 4.0)
  expect room.center.y == 400 and room.half_height == 200.0
}
