// Finds where to write a piece's name, so that it's inside the piece and clear of its lines.
import unicode
import ./geometry { Edge, Patch, Point }
import ./millimeters { one }

// A name that's sideways runs across the cloth.
pub data Label { center: Point, font_size: Int, is_sideways: Bool }

// The label's center, and the font size at which it just fits there.
type Room { center: Point, height: F64 }

const smallest_font = 2 * one
const easy_font = 8 * one
const largest_font = 40 * one
const sample_rows = 24
const samples_along_stretch = 12

pub fn place(name: Str, patch: Patch, arrow: Edge) -> Label {
  aspect = 0.6 * F64(max(unicode.display_width(name), 1))
  upright = find_room(patch, arrow, aspect)
  if upright.height < F64(easy_font) {
    sideways = find_room(transposed_patch(patch), transposed_edge(arrow), aspect)
    if sideways.height > upright.height {
      return Label {
        center: transposed(sideways.center),
        font_size: sideways.font_size(),
        is_sideways: true,
      }
    }
  }

  Label { center: upright.center, font_size: upright.font_size(), is_sideways: false }
}

fn Room.font_size(self) -> Int { @height.floor().to_int_clamped(smallest_font, largest_font) }

// `aspect` is the label's length divided by its height.
fn find_room(patch: Patch, arrow: Edge, aspect: F64) -> Room {
  lines = patch.edges() + [arrow]

  // A piece that's too thin for any sample to be inside it is labeled at a corner.
  var best = Room { center: patch.corners[0], height: 0.0 }
  for center in samples(patch) + samples(transposed_patch(patch)).map(point => transposed(point)) {
    var radius = F64.infinity()
    for line in lines {
      radius = min(radius, squeezed_distance(center, line, aspect))
    }

    // That's the side of a square that fits in a circle.
    height = 1.4 * radius
    if height > best.height and patch.encloses(center) { best = Room { center, height } }
  }

  best
}

// Returns points on evenly spaced rows. They're spread along each stretch of a row that's inside
// the piece, so that even a narrow band has some.
fn samples(patch: Patch) -> List<Point> {
  edges = patch.edges()
  bounds = Patch { ..patch, margin: 0 }.bounds()
  var points = List<Point>()
  for row in 1..sample_rows {
    y = bounds.top + bounds.width() * row / sample_rows
    crossings = edges.filter(edge => edge.crosses_level(y)).map(edge => edge.x_at_level(y)).sorted()
    for stretch in crossings.chunks(2) {
      for step in 1..samples_along_stretch {
        points.push(Point {
          x: stretch[0] + (stretch[1] - stretch[0]) * step / samples_along_stretch,
          y,
        })
      }
    }
  }

  points
}

fn transposed(point: Point) -> Point { Point { x: point.y, y: point.x } }

fn transposed_edge(edge: Edge) -> Edge {
  Edge { from: transposed(edge.from), to: transposed(edge.to) }
}

fn transposed_patch(patch: Patch) -> Patch {
  Patch { ..patch, corners: patch.corners.map(corner => transposed(corner)) }
}

// Measures in a picture that's squeezed from the sides until a box of this aspect is square.
pub fn squeezed_distance(point: Point, edge: Edge, aspect: F64) -> F64 {
  (x, y) = (F64(point.x - edge.from.x) / aspect, F64(point.y - edge.from.y))
  (run, rise) = (F64(edge.vector().x) / aspect, F64(edge.vector().y))
  if edge.from == edge.to { return x.hypot(y) }

  fraction = ((x * run + y * rise) / (run * run + rise * rise)).clamp(0.0, 1.0)
  (x - fraction * run).hypot(y - fraction * rise)
}

test "a label goes in the roomy part of a piece, beside its arrow" {
  spots = [(0, 0), (2400, 0), (2400, 2400), (2300, 2400), (2300, 600), (0, 600)]
  hook = Patch { corners: spots.map(((x, y)) => Point { x, y }), margin: 50 }
  arrow = Edge { from: Point { x: 0, y: 200 }, to: Point { x: 2400, y: 200 } }
  room = find_room(hook, arrow, 4.0)
  expect room.center.y == 400 and room.height == 280.0
}
