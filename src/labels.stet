// Finds where to write a piece's name, so that it's inside the piece and clear of its lines.
import unicode
import ./arrows { Arrow }
import ./geometry { Edge, Margin, Patch, Point }
import ./millimeters { one }
import ./room
import ./rows

// A name that's sideways runs across the cloth.
pub data Label { center: Point, font_size: Int, is_sideways: Bool }

// The label's center, and the font size at which it just fits there.
type Room { center: Point, height: F64 }

// The strokes of an arrow that a name stays off, and how far their ink reaches to each side.
type Ink {
  strokes: List<Edge>,
  reach: Margin,
  may_be_overhung: Bool,  // The smallest name may run over it, as it may over the piece's outline.
}

const smallest_font = 2 * one
const easy_font = 8 * one
const largest_font = 40 * one

pub fn place(name: Str, patch: Patch, arrow: Arrow) -> Label {
  aspect = 0.6 * F64(max(unicode.display_width(name), 1))
  ink = ink_of(arrow)
  upright = find_room(patch, ink, aspect)
  if upright.height < F64(easy_font) {
    sideways = find_room(transposed_patch(patch), transposed_ink(ink), aspect)
    if sideways.height > upright.height {
      return Label {
        center: transposed(sideways.center),
        font_size: sideways.font_size(),
        is_sideways: true,
      }
    }
  }

  center = if arrow.is_moved and upright.height == 0.0 {
    beside(arrow, ink)
  } else {
    upright.center
  }

  Label { center, font_size: upright.font_size(), is_sideways: false }
}

// The cutter chose where a written grain lies, so a name just keeps off the line of its shaft,
// where there's room. A moved arrow is the program's choice, so a name never touches any of its
// ink.
fn ink_of(arrow: Arrow) -> Ink {
  if not arrow.is_moved {
    return Ink { strokes: [arrow.shaft], reach: 0, may_be_overhung: true }
  }

  strokes = arrow.barbs().map(barb => Edge { from: arrow.shaft.to, to: barb }) + [arrow.shaft]

  // The one more unit allows for the rounding of the name's baseline.
  Ink { strokes, reach: arrow.thickness().ceil_div(2) + 1, may_be_overhung: false }
}

// This is for a piece that's too small to have even the middle of its name on it too.
fn beside(arrow: Arrow, ink: Ink) -> Point {
  Edge { from, to } = arrow.shaft
  head_reach = (arrow.barbs()[0].y - to.y).abs() + ink.reach
  Point { x: (from.x + to.x) / 2, y: to.y - head_reach - smallest_font / 2 }
}

// A name stops shrinking at the smallest font, so it may be larger than the room that was found.
fn Ink.has_room_for_smallest(self, center: Point, aspect: F64) -> Bool {
  if @may_be_overhung { return true }

  half_length = (aspect * F64(smallest_font / 2)).ceil().to_int() else panic("a name is finite")
  corners = [(-1, -1), (1, -1), (1, 1), (-1, 1)].map(((x, y)) => {
    center.plus(Point { x: x * half_length, y: y * smallest_font / 2 })
  })

  box = Patch { corners, margin: 0 }
  @strokes.all(line => box.is_clear_of(Patch { corners: [line.from, line.to], margin: @reach }))
}

fn Room.font_size(self) -> Int { @height.floor().to_int_clamped(smallest_font, largest_font) }

// `aspect` is the label's length divided by its height.
fn find_room(patch: Patch, ink: Ink, aspect: F64) -> Room {
  edges = patch.edges()
  squeezed_reach = F64(ink.reach) / min(aspect, 1.0)

  // A piece that's too thin for any sample to be inside it is labeled at a corner.
  var best = Room { center: patch.corners[0], height: 0.0 }
  for center in samples(patch) + samples(transposed_patch(patch)).map(point => transposed(point)) {
    from_ink = room.around(center, ink.strokes, aspect) - squeezed_reach
    radius = min(room.around(center, edges, aspect), from_ink)

    // That's the side of a square that fits in a circle.
    height = 1.4 * radius
    if height > best.height
        and patch.encloses(center)
        and ink.has_room_for_smallest(center, aspect) {
      best = Room { center, height }
    }
  }

  best
}

// Returns points on evenly spaced rows. They're spread along each stretch of a row that's inside
// the piece, so that even a narrow band has some.
fn samples(patch: Patch) -> List<Point> {
  edges = patch.edges()
  rows.evenly_spaced(patch)
    .flat_map(y => rows.stretches_at(edges, y, :rough))
    .flat_map(stretch => stretch.samples())
}

fn transposed(point: Point) -> Point { Point { x: point.y, y: point.x } }

fn transposed_ink(ink: Ink) -> Ink {
  strokes = ink.strokes.map(edge => Edge { from: transposed(edge.from), to: transposed(edge.to) })
  Ink { ..ink, strokes }
}

fn transposed_patch(patch: Patch) -> Patch {
  Patch { ..patch, corners: patch.corners.map(corner => transposed(corner)) }
}

test "a label goes in the roomy part of a piece, beside its arrow" {
  spots = [(0, 0), (2400, 0), (2400, 2400), (2300, 2400), (2300, 600), (0, 600)]
  hook = Patch { corners: spots.map(((x, y)) => Point { x, y }), margin: 50 }
  arrow = Edge { from: Point { x: 0, y: 200 }, to: Point { x: 2400, y: 200 } }
  found = find_room(hook, Ink { strokes: [arrow], reach: 0, may_be_overhung: true }, 4.0)
  expect found.center.y == 400 and found.height == 280.0
}

// Names a strip that's 24 mm long, with an arrow of 20 mm along its middle.
fn on_strip(width: Int) -> Label {
  spots = [(0, -width / 2), (2400, -width / 2), (2400, width / 2), (0, width / 2)]
  strip = Patch { corners: spots.map(((x, y)) => Point { x, y }), margin: 0 }
  shaft = Edge { from: Point { x: 200, y: 0 }, to: Point { x: 2200, y: 0 } }
  place("modesty-panel", strip, Arrow { shaft, is_moved: true })
}

test "a name overhangs its piece, or leaves it, to stay off a moved arrow" {
  center = on_strip(600).center
  expect 200 < center.y.abs() < 300 and center.x < 700
  expect on_strip(300).center == Point { x: 1200, y: -534 }
}
