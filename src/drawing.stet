// Draws a layout as an SVG picture. It prints at full size, with the cut end on the left.
import markup
import ./arrows { Arrow }
import ./geometry { Edge, Patch, Point }
import ./job { Cloth, Job, SeamPoint }
import ./labels { Label }
import ./layout { Layout }
import ./millimeters { one, show }
import ./placement { Placement }
import ./report

const picture_margin = 90 * one  // The headings get twice this, above the cloth.
const pen = 150                  // The width of the cutting line.
const least_length = 1100 * one  // The headings need this much.

const ink = "#333333"

const fills: List<Text> = [
  "#f6d5dc", "#d5e5f6", "#d9eed5", "#f8e6bf", "#e4d9f3", "#cdeceb", "#f5d9c4",
]

pub fn svg(layout: Layout) -> Text {
  job = layout.job
  picture_length = show(max(layout.length, least_length) + 2 * picture_margin)
  picture_width = show(job.cloth.width + 3 * picture_margin)
  (left, top) = (show(-picture_margin), show(-2 * picture_margin))
  (length, width) = (show(layout.length), show(job.cloth.width))

  var pieces = List<Html>()
  for index, laid in layout.placements {
    patch = layout.patches[index]
    hem_level = job.pieces[laid.piece].hem.map(hem => patch.corners[hem.first].y)
    pieces.push(shape(patch, hem_level, fills[laid.piece % fills.size], index))
  }

  picture: Html = """
    <svg xmlns="http://www.w3.org/2000/svg" width="{picture_length}mm" height="{picture_width}mm"
      viewBox="{left} {top} {picture_length} {picture_width}"
      font-family="sans-serif" stroke-linejoin="round" stroke-linecap="round">
    <rect x="{left}" y="{top}" width="{picture_length}" height="{picture_width}" fill="#ffffff"/>
    <text x="0" y="-125" font-size="36">{report.headline(layout)}</text>
    <text x="0" y="-88" font-size="20">Right side up. Cut on the solid lines and sew on the dashed ones. Flaws are red, and matched points blue.</text>
    {legend(job)}{ruler(layout.length)}<rect width="{length}" height="{width}" fill="#f4f1ea" stroke="#999999"/>
    {cloth_clip(layout)}{pieces}{borders(job.cloth, layout.length)}<svg width="{length}" height="{width}">
    {job.cloth.flaws.map(patch => flaw(patch))}</svg>
    {markings(layout)}</svg>

    """
  picture.xml()
}

// This is a second line, for the marks that only some jobs have.
fn legend(job: Job) -> Html {
  var notes = List<Text>()
  if job.cloth.has_border() {
    notes.push("Borders are shaded gold, and hems lie uncut on their scallops.")
  }

  if not job.motifs.is_empty() { notes.push("Motif points are green.") }
  if notes.is_empty() { return "" }

  "<text x='0' y='-64' font-size='20'>{notes.join(" ")}</text>\n"
}

fn cloth_clip(layout: Layout) -> Html {
  if layout.job.pieces.all(piece => piece.hem is none) { return "" }

  (length, width) = (show(layout.length), show(layout.job.cloth.width))
  "<clipPath id='cloth'><rect width='{length}' height='{width}'/></clipPath>\n"
}

// The shade goes over the pieces, to show how far up each one the border comes.
fn borders(cloth: Cloth, length: Int) -> List<Html> {
  var strips = List<(Int, Int)>()
  if cloth.top_border is some(depth) { strips.push((0, depth)) }
  if cloth.bottom_border is some(depth) { strips.push((cloth.width - depth, depth)) }
  strips.map(((y, depth)) => {
    "<rect y='{show(y)}' width='{show(length)}' height='{show(depth)}' fill='#d4a017' fill-opacity='0.3'/>\n"
  })
}

fn ruler(length: Int) -> List<Html> {
  var marks = List<Html>()
  for x in 0..=length by 100 * one {
    is_major = x % (500 * one) == 0
    rise = if is_major { 28 } else { 14 }
    marks.push("<line x1='{show(x)}' y1='0' x2='{show(x)}' y2='-{rise}' stroke='#555555'/>\n")
    if is_major {
      marks.push(
        "<text x='{show(x)}' y='-36' font-size='22' text-anchor='middle'>{show(x)}</text>\n"
      )
    }
  }

  marks
}

fn points(corners: [Point]) -> Text {
  corners.map(corner => "{show(corner.x)},{show(corner.y)}").join(" ")
}

// A stroke with round joins covers just what's within half its width of the outline.
fn filled(corners: [Point], reach: Int, color: Str) -> Html {
  if corners is [center] {
    return "<circle cx='{show(center.x)}' cy='{show(center.y)}' r='{show(reach)}' fill='{color}'/>\n"
  }

  "<polygon points='{points(corners)}' fill='{color}' stroke='{color}' stroke-width='{show(2 * reach)}'/>\n"
}

// A pinhole or a hairline is drawn thick enough to see, and any other flaw at its true size.
fn flaw(patch: Patch) -> Html {
  reach = if patch.corners.size > 2 { patch.margin } else { max(patch.margin, pen) }
  filled(patch.corners, reach, "#d62828")
}

// The sides of a piece that have lines drawn on them. That's all of them, unless it has a hem.
type Sides = polygon(outline: Text) | path(moves: Text)

fn lined_sides(patch: Patch, hem_level: Int?) -> Sides {
  level = hem_level else return :polygon(points(patch.corners))
  :path(path_along(patch.edges().filter(edge => edge.from.y != level or edge.to.y != level)))
}

// A polygon is filled as it's stroked. A path has a gap at the hem, so it never is.
fn Sides.stroke(self, color: Str, width: Int, fill: Str = "none", dashes: Str? = none) -> Html {
  match self {
    :polygon(outline) => {
      "<polygon points='{outline}' fill='{fill}' stroke='{color}' stroke-width='{show(width)}' stroke-dasharray='{dashes}'/>\n"
    }
    :path(moves) => {
      "<path d='{moves}' fill='none' stroke='{color}' stroke-width='{show(width)}' stroke-dasharray='{dashes}'/>\n"
    }
  }
}

// Paints a piece. One with a hem has no line along that, and nothing past it.
fn shape(patch: Patch, hem_level: Int?, fill: Str, number: Int) -> Html {
  sides = lined_sides(patch, hem_level)
  painted: Html = "{cut_shape(patch, sides, fill, number)}{seam_line(sides, patch.margin)}"
  if hem_level is none { painted } else { "<g clip-path='url(#cloth)'>\n{painted}</g>\n" }
}

// The cutting line is the rim that's left when the piece's color is painted over its ink. It's all
// on the piece's own cloth, since a neighbor may touch that.
fn cut_shape(patch: Patch, sides: Sides, fill: Str, number: Int) -> Html {
  Patch { corners, margin } = patch
  inked = sides.stroke(ink, 2 * margin, fill: ink)
  if margin >= pen { return "{inked}{filled(corners, margin - pen, fill)}" }

  // The allowance is too narrow for the line, so the rest of that goes inside the outline.
  clip: Html = "<clipPath id='piece{number}'><polygon points='{points(corners)}'/></clipPath>\n"
  rest = show(2 * (pen - margin))
  match sides {
    :polygon(outline) => {
      "{clip}{inked}<polygon points='{outline}' fill='{fill}' stroke='{ink}' stroke-width='{rest}' clip-path='url(#piece{number})'/>\n"
    }
    :path(moves) => {
      "{inked}{filled(corners, 0, fill)}{clip}<path d='{moves}' fill='none' stroke='{ink}' stroke-width='{rest}' clip-path='url(#piece{number})'/>\n"
    }
  }
}

fn seam_line(sides: Sides, allowance: Int) -> Html {
  if allowance == 0 { return "" }

  sides.stroke("#666666", min(one, 2 * allowance), dashes: "8 6")
}

// The pen is lifted only between edges that don't meet, so that dashes run on round a curve.
fn path_along(edges: [Edge]) -> Text {
  var moves = List<Text>()
  for index, edge in edges {
    if index == 0 or edges[index - 1].to != edge.from { moves.push("M {points([edge.from])}") }
    moves.push("L {points([edge.to])}")
  }

  moves.join(" ")
}

// These go on top, so that no piece is painted over its neighbor's name.
fn markings(layout: Layout) -> List<Html> {
  job = layout.job
  var named_arrows = List<Html>(), marks = List<Html>(), is_any_moved = false
  for index, laid in layout.placements {
    patch = layout.patches[index]
    arrow = arrows.place(job, laid, patch)
    is_any_moved = is_any_moved or arrow.is_moved
    named_arrows.push("{arrow_line(arrow)}{label(report.label(job, laid), patch, arrow)}")
    marks.push(point_marks(job, laid))
  }

  // The cutter can't choose where a moved arrow goes, so no mark may hide it, even a neighbor's.
  // If every grain is where it was written, a piece's marks go on top, and may cover a short one.
  if is_any_moved { return marks + named_arrows }
  List.filled_by(marks.size, index => "{named_arrows[index]}{marks[index]}")
}

// A point may have both a motif and a match, and then the larger mark shows round the other.
fn point_marks(job: Job, laid: Placement) -> Html {
  motifs = dots(job, laid, job.motifs.map(motif => motif.point), 10 * one, "#15803d")
  matched =
    dots(job, laid, job.matches.flat_map(seam => [seam.first, seam.second]), 6 * one, "#1d4ed8")
  "{motifs}{matched}"
}

// Marks each of these points that's on this piece.
fn dots(job: Job, laid: Placement, named: [SeamPoint], radius: Int, color: Str) -> List<Html> {
  var centers = List<Point>()
  for seam_point in named {
    if laid.bears(job, seam_point) { centers.push_unique(laid.locate(job, seam_point.point)) }
  }

  centers.map(center => filled([center], radius, color))
}

fn arrow_line(arrow: Arrow) -> Html {
  (shaft, barbs) = (arrow.shaft, arrow.barbs())
  path = points([shaft.from, shaft.to, barbs[0], shaft.to, barbs[1]])
  "<polyline points='{path}' fill='none' stroke='{ink}' stroke-width='{show(arrow.thickness())}'/>\n"
}

fn label(name: Str, patch: Patch, arrow: Arrow) -> Html {
  Label { center, font_size, is_sideways } = labels.place(name, patch, arrow)
  (x, baseline, size) = (show(center.x), show(center.y + font_size / 3), show(font_size))
  if not is_sideways {
    return "<text x='{x}' y='{baseline}' font-size='{size}' text-anchor='middle'>{name}</text>\n"
  }

  turn = "rotate(-90 {x} {show(center.y)})"
  "<text x='{x}' y='{baseline}' font-size='{size}' text-anchor='middle' transform='{turn}'>{name}</text>\n"
}
