import ./job_file
import ./samples

const pieces = samples.flag("front", "1")
  + "point hem 40,0\n"
  + samples.flag("back", "1 pair")
  + "point hem 0,30\n"
  + samples.flag("cuff", "1 pair")
  + "point top 0,0\n"

// Returns the matches that a last line gives, or its mistake.
fn read(line: Str, cloth: Str = "repeat-along 50") -> Text {
  job = job_file.parse("width 100\n{cloth}\n{pieces}{line}") catch mistake {
    return mistake.message
  }

  job.matches.map(seam => "{seam.first.name}={seam.second.name}").join(" ")
}

test "a match names a piece, a hand and a point" {
  job = samples.job("width 100; repeat-across 9", pieces + "match front.hem back.right.hem")
  first = SeamPoint { name: "front.hem", piece: 0, is_right: false, point: Point { x: 4000, y: 0 } }
  second = SeamPoint {
    name: "back.right.hem",
    piece: 1,
    is_right: true,
    point: Point { x: 0, y: 3000 },
  }

  expect job.matches == [Match { first, second }]
  expect job.cloth.repeat_across == 900 and job.cloth.repeat_along is none
}

expect read("match back.hem cuff.top")
  == "back.left.hem=cuff.left.top back.right.hem=cuff.right.top"

test "a match that's unclear is refused" {
  expect read("match front.hem back.hem").starts_with("say which of the pair")
  expect read("match front.left.hem back.left.hem") == "front isn't a pair"
  expect read("match front.hem back.up.hem").starts_with("`back.up.hem` isn't like")
  expect read("match front.hem side.hem") == "there's no piece named side"
  expect read("match front.hem front.top") == "front has no point named top"
  expect read("match back.hem cuff.top", cloth: "").starts_with("a match needs the cloth's")
}

test "a point has its own name, and is on its piece" {
  expect read("point top 1,1") == "this piece already has a point named top"
  expect read("point a.b 1,1") == "a name can't have a dot or a control character"
  expect read("point far {each("40,30", "46,0")}") == "the point isn't on the piece"
  expect read("point near 45.99,0") == ""
}

// A cutter who writes the first of these means the center back seam, from the left to the right.
test "a match of a point with itself is refused, unless there are copies to keep alike" {
  hint = "this matches a point with itself (for a pair, say `back.left.hem back.right.hem`)"
  expect read("match {each("back.hem back.hem", "back.right.hem back.right.hem")}") == hint
  expect read("match front.hem front.hem") == "this matches a point with itself"
  expect read("point tip 0,0\nmatch cuff.top cuff.tip").starts_with("this matches a point with")

  expect read("match back.left.hem back.right.hem") == "back.left.hem=back.right.hem"
  expect read("point tip 40,0\nmatch cuff.left.top cuff.left.tip") == "cuff.left.top=cuff.left.tip"
  expect read(samples.flag("gore", "2") + "point top 0,0\nmatch gore.top gore.top")
    == "gore.top=gore.top"
}

// Returns the motifs that a first line gives, or its mistake.
fn read_motifs(line: Str, cloth: Str = "repeat-along 50\nrepeat-across 20") -> Text {
  job = job_file.parse("{line}\nwidth 100\n{cloth}\n{pieces}") catch mistake {
    return "{mistake.line else 0}: {mistake.message}"
  }

  job.motifs
    .map(motif => "{motif.point.name}@{motif.along else -1},{motif.across else -1}")
    .join(" ")
}

test "a motif names a point as a match does, and a pair means both hands" {
  expect read_motifs("motif front.hem 0,100") == "front.hem@0,10000"
  expect read_motifs("motif back.right.hem any,0") == "back.right.hem@-1,0"
  expect read_motifs("motif back.hem 0.5,any") == "back.left.hem@50,-1 back.right.hem@50,-1"
}

test "a motif that can't be what was meant is refused" {
  expect read_motifs("motif front.hem{each("", " 1, 2")}").starts_with("1: expected a line like")
  expect read_motifs("motif front.hem any") == "1: `any` isn't a spot like `150,any`"
  expect read_motifs("motif front.hem 1,all").starts_with("1: `all` isn't a number")
  expect read_motifs("motif front.top 1,1") == "1: front has no point named top"
  expect read_motifs("motif front.hem any,any") == "1: a motif can't be at `any,any`"
  expect read_motifs("motif front.hem {each("-0.01,any", "any,-0.01", "1,100.01")}")
    .starts_with("1: the motif's spot is off the cloth")
  expect read_motifs("motif front.hem 0,0", each("", "repeat-along 9", "repeat-across 9"))
    == "1: a motif has to say `any` for a direction that has no repeat"
}
