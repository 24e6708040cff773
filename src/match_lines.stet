// Reads a job file's `point`, `match` and `motif` lines.
import ./geometry { Patch, Point }
import ./job { Cloth, Match, Motif, Piece, SeamPoint }
import ./job_lines { Line }
import ./millimeters

// One piece's points, by name.
pub type Points = Map<Text, Point>

// One side of a `match` line, or what a `motif` line names. It has two points if it names a pair
// and no hand.
type Side = one(SeamPoint) | both(left: SeamPoint, right: SeamPoint)

pub fn parse_points(lines: [Line], piece: Piece) -> Points {
  var points = Points()
  for line in lines.filter(line => line.keyword == "point") {
    [name, word] = line.values else fail line.expected("point waist 185,400")
    line.check_name(name)
    if points.has(name) {
      fail line.mistake("this piece already has a point named {name}")
    }

    // A point that's measured on a slanted edge may be a little outside it.
    point = line.point(word)
    if piece.shape.is_clear_of(Patch { corners: [point], margin: millimeters.one }) {
      fail line.mistake("the point isn't on the piece")
    }

    points[name] = point
  }

  points
}

// `points` has an entry for each piece. Two pairs are matched left to left and right to right.
pub fn parse_match(line: Line, pieces: [Piece], points: [Points]) -> List<Match> {
  [a, b] = line.values else fail line.expected("match bodice.waist skirt.waist")
  sides = (parse_side(line, a, pieces, points), parse_side(line, b, pieces, points))
  seams: List<Match> = match sides {
    (:one(first), :one(second)) => [Match { first, second }]
    (:both(first_left, first_right), :both(second_left, second_right)) => [
      Match { first: first_left, second: second_left },
      Match { first: first_right, second: second_right },
    ]
    else => fail line.mistake("say which of the pair is meant, as in `sleeve.left.cap`")
  }

  if seams.first_where(seam => not seam.joins_two(pieces)) is some(seam) {
    piece = pieces[seam.first.piece]
    point = a.cut_last('.').1 else panic("a side names a piece and a point")
    hands = " (for a pair, say `{piece.name}.left.{point} {piece.name}.right.{point}`)"
    fail line.mistake("this matches a point with itself" + if piece.is_pair { hands } else { "" })
  }

  seams
}

// A pair with no hand named gives a motif for each hand.
pub fn parse_motif(line: Line, cloth: Cloth, pieces: [Piece], points: [Points]) -> List<Motif> {
  [name, spot] = line.values else fail line.expected("motif bodice.center 150,any")
  named: List<SeamPoint> = match parse_side(line, name, pieces, points) {
    :one(point) => [point]
    :both(left, right) => [left, right]
  }

  (x, some(y)) = spot.cut(',') else fail line.mistake("`{spot}` isn't a spot like `150,any`")
  (along, across) = (length_or_any(line, x), length_or_any(line, y))
  if along is none and across is none { fail line.mistake("a motif can't be at `any,any`") }
  if (along is some(a) and a < 0) or (across is some(b) and not 0 <= b <= cloth.width) {
    fail line.mistake("the motif's spot is off the cloth (a point is ALONG,ACROSS)")
  }

  motifs = named.map(point => Motif { point, along, across })
  if not motifs[0].has_repeats(cloth) {
    fail line.mistake("a motif has to say `any` for a direction that has no repeat")
  }

  motifs
}

fn length_or_any(line: Line, word: Str) -> Int? {
  if word == "any" { none } else { line.length(word) }
}

fn parse_side(line: Line, word: Str, pieces: [Piece], points: [Points]) -> Side {
  parts = word.split('.').list()
  if parts is not [_, _] | [_, "left" | "right", _] {
    fail line.mistake("`{word}` isn't like `bodice.waist` or `sleeve.left.cap`")
  }

  (piece_name, point_name) = (parts[0], parts[parts.size - 1])
  piece = pieces.find_where(each_piece => each_piece.name == piece_name)
    else fail line.mistake("there's no piece named {piece_name}")
  point = points[piece].get(point_name)
    else fail line.mistake("{piece_name} has no point named {point_name}")

  if not pieces[piece].is_pair {
    if parts.size == 3 { fail line.mistake("{piece_name} isn't a pair") }
    return :one(SeamPoint { name: word, piece, is_right: false, point })
  }

  left = SeamPoint { name: "{piece_name}.left.{point_name}", piece, is_right: false, point }
  right = SeamPoint { name: "{piece_name}.right.{point_name}", piece, is_right: true, point }
  match parts {
    [_, "left", _] => :one(left)
    [_, "right", _] => :one(right)
    else => :both(left, right)
  }
}
