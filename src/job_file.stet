// Reads a job from the text that README.md describes.
import ./geometry { Corners, Edge, Margin, Patch, Point }
import ./job { Cloth, Count, Hem, Job, Match, Piece, Positive, Way }
import ./job_lines { Line, Mistake }
import ./match_lines { Points }
import ./placement { Facing }

// A `piece` line, and the lines that describe that piece.
type Section { heading: Line, lines: List<Line> }

pub fn parse(text: Str) -> Job {
  lines = job_lines.split(text)
  sections = piece_sections(lines)
  cloth = parse_cloth(lines)

  var pieces = List<Piece>(), points = List<Points>()
  for section in sections {
    piece = parse_piece(section, cloth)
    if pieces.any(earlier => earlier.name == piece.name) {
      fail section.heading.mistake("there's already a piece named {piece.name}")
    }

    points.push(match_lines.parse_points(section.lines, piece))
    pieces.push(piece)
  }

  if pieces.is_empty() {
    fail Mistake { line: none, message: "there's no `piece` to cut" }
  }

  var matches = List<Match>()
  for line in lines.filter(line => line.keyword == "match") {
    if cloth.repeat_along is none and cloth.repeat_across is none {
      fail line.mistake("a match needs the cloth's `repeat-along` or `repeat-across`")
    }

    matches.append(match_lines.parse_match(line, pieces, points))
  }

  motifs = lines
    .filter(line => line.keyword == "motif")
    .flat_map(line => match_lines.parse_motif(line, cloth, pieces, points))
  Job { cloth, pieces, matches, motifs }
}

// Gathers each piece's lines, and refuses any keyword that means nothing or is out of its place.
fn piece_sections(lines: [Line]) -> List<Section> {
  var sections = List<Section>()
  for line in lines {
    match line.keyword {
      "width" | "repeat-along" | "repeat-across" | "border" | "flaw" => {}
      "two-way" | "reversible" => {
        // Under a piece, it would seem to free just that one.
        if not sections.is_empty() {
          fail line.mistake(
            "`{line.keyword}` is about the whole cloth, and belongs above the pieces"
          )
        }
      }
      "match" | "motif" => {}
      "piece" => sections.push(Section { heading: line, lines: [] })
      "cut" | "allowance" | "grain" | "crosswise" | "arrow" | "outline" | "hem" | "point" => {
        if sections.is_empty() {
          fail line.mistake("`{line.keyword}` has to follow a `piece`")
        }

        sections[sections.size - 1].lines.push(line)
      }
      else => fail line.mistake("`{line.keyword}` isn't a keyword")
    }
  }

  sections
}

fn parse_cloth(lines: [Line]) -> Cloth {
  width = parse_measure(lines, "width")
    else fail Mistake { line: none, message: "the cloth has no `width`" }
  borders = parse_borders(lines, width)
  Cloth {
    width,
    is_two_way: job_lines.has_flag(lines, "two-way"),
    is_reversible: job_lines.has_flag(lines, "reversible"),
    repeat_along: parse_measure(lines, "repeat-along"),
    repeat_across: parse_measure(lines, "repeat-across"),
    top_border: borders.get("top"),
    bottom_border: borders.get("bottom"),
    flaws: lines.filter(line => line.keyword == "flaw").map(line => parse_flaw(line, width)),
  }
}

fn parse_measure(lines: [Line], keyword: Str) -> Positive? {
  line = try job_lines.find(lines, keyword)
  [word] = line.values else fail line.expected("{keyword} 1400")
  line.positive(word)
}

// Returns each border's depth, by the name of its edge.
fn parse_borders(lines: [Line], cloth_width: Int) -> Map<Text, Margin> {
  var depths = Map<Text, Margin>()
  for line in lines.filter(line => line.keyword == "border") {
    [edge, word] = line.values else fail line.expected("border bottom 80")
    if edge is not "top" | "bottom" {
      fail line.mistake("a border is at the `top` or the `bottom`")
    }

    if depths.has(edge) { fail line.mistake("`border {edge}` is given twice") }

    depth = line.margin(word)
    if depth > cloth_width {
      fail line.mistake("the border is deeper than the cloth is wide")
    }

    depths[edge] = depth
  }

  depths
}

fn parse_flaw(line: Line, cloth_width: Int) -> Patch {
  words = line.values
  has_margin = words.get(words.size - 2) == "margin"
  margin = if has_margin { line.margin(words[words.size - 1]) } else { 0 }
  points =
    words[..if has_margin { words.size - 2 } else { words.size }].map(word => line.point(word))
  corners = distinct_corners(points) else fail line.expected("flaw 900,350 margin 20")

  flaw = Patch { corners, margin }
  if corners.size > 2 and not flaw.is_simple() {
    fail line.mistake("the flaw's outline crosses or touches itself")
  }

  // This is most likely a slip, and then the real flaw would end up in the gown.
  bounds = flaw.bounds()
  if bounds.right < 0 or bounds.bottom < 0 or bounds.top > cloth_width {
    fail line.mistake("the flaw is off the cloth (a point is ALONG,ACROSS)")
  }

  flaw
}

fn parse_piece(section: Section, cloth: Cloth) -> Piece {
  [name] = section.heading.values else fail section.heading.expected("piece bodice-front")
  section.heading.check_name(name)

  allowance_line = section.required("allowance")
  [allowance] = allowance_line.values else fail allowance_line.expected("allowance 15")
  shape = Patch { corners: parse_outline(section), margin: allowance_line.margin(allowance) }
  if not shape.is_simple() {
    fail section.heading.mistake("the outline has no inside, or it crosses or touches itself")
  }

  (count, is_pair) = parse_cut(section.required("cut"))
  grain = parse_grain(section.required("grain"))
  is_crosswise = job_lines.has_flag(section.lines, "crosswise")
  arrow = parse_arrow(section)
  piece = Piece { name, shape, grain, count, is_pair, is_crosswise, arrow }
  hem_line = job_lines.find(section.lines, "hem") else return piece
  if not cloth.has_border() {
    fail hem_line.mistake("a hem needs the cloth to have a `border`")
  }

  Piece { ..piece, hem: parse_hem(hem_line, piece) }
}

fn Section.required(self, keyword: Str) -> Line {
  job_lines.find(@lines, keyword) else fail @heading.mistake("this piece has no `{keyword}`")
}

fn parse_outline(section: Section) -> Corners {
  points = section.lines
    .filter(line => line.keyword == "outline")
    .flat_map(line => line.values.map(word => line.point(word)))
  distinct_corners(points) else fail section.heading.mistake("this piece has no `outline`")
}

// Drawing programs often repeat a point, or end an outline where it began.
fn distinct_corners(take points: List<Point>) -> Corners? {
  points.dedup()
  if points.size > 1 and points[0] == points[points.size - 1] { _ = points.pop() }
  Corners.of(points)
}

fn parse_cut(line: Line) -> (Count, Bool) {
  (word, is_pair) = match line.values {
    [number] => (number, false)
    [number, "pair" | "pairs"] => (number, true)
    else => fail line.mistake("expected a line like `cut 1` or `cut 1 pair`")
  }

  count = Count.of(word.to_int() else 0) else fail line.mistake("the count has to be 1 to 999")
  (count, is_pair)
}

fn parse_grain(line: Line) -> Edge {
  [tail, head] = line.values else fail line.expected("grain 50,0 50,200")
  arrow = Edge { from: line.point(tail), to: line.point(head) }
  if arrow.from == arrow.to {
    fail line.mistake("the grain arrow needs two different points")
  }

  arrow
}

fn parse_arrow(section: Section) -> Way? {
  line = try job_lines.find(section.lines, "arrow")
  match line.values {
    ["bolt"] => Way.bolt
    ["cut-end"] => Way.cut_end
    else => fail line.mistake("expected `arrow bolt` or `arrow cut-end`")
  }
}

fn parse_hem(line: Line, piece: Piece) -> Hem {
  [a, b] = line.values else fail line.expected("hem 0,1050 520,1050")
  (first, second) = (find_corner(line, a, piece), find_corner(line, b, piece))
  if first == second { fail line.mistake("a hem needs two different corners") }

  levels = piece.shape.corners.map(corner => Facing {}.offset(piece, corner).y)
  level = levels[first]
  if levels[second] != level {
    fail line.mistake("the hem's corners aren't equally far across the grain")
  }

  if levels.any(y => y < level) and levels.any(y => y > level) {
    fail line.mistake("the outline has a corner beyond the hem")
  }

  Hem { first, second }
}

fn find_corner(line: Line, word: Str, piece: Piece) -> Size {
  piece.shape.corners.find(line.point(word))
    else fail line.mistake("`{word}` isn't a corner of the outline")
}
