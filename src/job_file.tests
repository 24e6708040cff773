const sample = """
  # A small job
  width 1000.5
  two-way
  flaw 300,40 margin 5

  piece cuff
    cut 2 pairs  # One is the lining.
    allowance 10
    grain 0,0 0,1
    outline 0,0 80,0 80,0
    outline 0,60.25 0,0
  """

fn mistake_in(text: Str) -> Text {
  _ = parse(text) catch mistake { return "{mistake.line else 0}: {mistake.message}" }
  "none"
}

fn mistake_with(before: Str, after: Str) -> Text { mistake_in(sample.replace(before, after)) }

test "a job is read in hundredths of a millimeter" {
  origin = Point { x: 0, y: 0 }
  flaw = Patch { corners: [Point { x: 30_000, y: 4000 }], margin: 500 }
  cuff = Piece {
    name: "cuff",
    shape: Patch {
      corners: [origin, Point { x: 8000, y: 0 }, Point { x: 0, y: 6025 }],
      margin: 1000,
    },
    grain: Edge { from: origin, to: Point { x: 0, y: 100 } },
    count: 2,
    is_pair: true,
  }

  expect parse(sample)
    == Job { cloth: Cloth { width: 100_050, is_two_way: true, flaws: [flaw] }, pieces: [cuff] }
}

expect parse("\u{feff}" + sample.replace("\n", "\r\n")) == parse(sample)

test "a mistake in the cloth is reported with its line" {
  expect mistake_in("") == "0: the cloth has no `width`"
  expect mistake_in("width 9") == "0: there's no `piece` to cut"
  expect mistake_with("1000.5", "0") == "2: `width` has to be more than 0"
  expect mistake_with("1000.5", "140 cm") == "2: expected a line like `width 1400`"
  expect mistake_with("1000.5", "1.234").starts_with("2: `1.234` isn't a number of millimeters")
  expect mistake_with("two-way", "width 9") == "3: `width` is given twice"
  expect mistake_with("two-way", "two-way no") == "3: expected a line like `two-way`"
  expect mistake_with("two-way", "twoway") == "3: `twoway` isn't a keyword"
  expect mistake_with("two-way", "cut 1") == "3: `cut` has to follow a `piece`"
}

test "a flaw that can't be what was meant is refused" {
  expect mistake_with("300,40 ", "") == "4: expected a line like `flaw 900,350 margin 20`"
  expect mistake_with("300,40", "300, 40") == "4: a point has no space at its comma"
  expect mistake_with("margin 5", "margin -5") == "4: `-5` can't be negative"
  expect mistake_with("300,40", each("-5,40", "300,-5", "300,1005.5")) == "none"
  expect mistake_with("300,40", each("40,3000", "-5.01,40", "300,-5.01", "300,1005.51"))
    == "4: the flaw is off the cloth (a point is ALONG,ACROSS)"
  expect mistake_with("300,40", "0,0 9,0 0,9 9,9")
    == "4: the flaw's outline crosses or touches itself"
}

test "a mistake in a piece is reported with its line" {
  expect mistake_with("cuff", "cuff.a") == "6: a name can't have a dot or a control character"
  expect mistake_with("allowance 10", "") == "6: this piece has no `allowance`"
  expect mistake_with("outline", "#") == "6: this piece has no `outline`"
  expect mistake_with("0,60.25", "40,0")
    == "6: the outline has no inside, or it crosses or touches itself"
  expect mistake_with("2 pairs", each("0", "1000", "pair")) == "7: the count has to be 1 to 999"
  expect mistake_with("0,0 0,1", "0,0 0,0") == "9: the grain arrow needs two different points"
  expect mistake_in(sample + "\npiece cuff\ncut 1\nallowance 0\ngrain 0,0 1,0\noutline 0,0 1,0 0,1")
    == "12: there's already a piece named cuff"
}

test "`crosswise` is a line of one piece, with no value" {
  tab = "\npiece tab\ncut 1\nallowance 0\ngrain 0,0 1,0\noutline 0,0 1,0 0,1"
  expect parse(sample + "\ncrosswise" + tab).pieces.map(piece => piece.is_crosswise)
    == [true, false]
  expect mistake_in(sample + "\ncrosswise yes") == "12: expected a line like `crosswise`"
  expect mistake_in(sample + "\ncrosswise\ncrosswise") == "13: `crosswise` is given twice"
  expect mistake_with("two-way", "crosswise") == "3: `crosswise` has to follow a `piece`"
}

test "a damaged file is read or refused, and never panics" (position: u16, new_byte: u8?) {
  var bytes = copy sample.bytes
  index = Int(position) % bytes.size
  if new_byte is some(byte) { bytes[index] = byte } else { bytes.truncate(index) }
  _ = mistake_in(bytes.utf8_lossy())
}

// These are all the line breaks that Unicode has. A job that's pasted together may mix them.
const line_breaks: List<Text> = [
  "\n",
  "\r\n",
  "\r",
  "\u{b}",
  "\u{c}",
  "\u{85}",
  "\u{2028}",
  "\u{2029}",
]

test "each line is read, under its own number, however the lines before it end" (
  choices: [u8; 11],
) {
  var text = ""
  for index, line in sample.lines() {
    text += "{line} # a note{line_breaks[Int(choices[index]) % line_breaks.size]}"
  }

  expect parse(text) == parse(sample)
  expect mistake_in(text + "oops") == "12: `oops` isn't a keyword"
}

test "each edge may have one border, from 0 to the width" {
  cloth = parse(sample + "\nborder bottom 1000.5\nborder top 0").cloth
  expect cloth.top_border == 0 and cloth.bottom_border == 100_050
  expect mistake_with("two-way", each("border", "border 80", "border top 8 cm"))
    == "3: expected a line like `border bottom 80`"
  expect mistake_with("two-way", "border left 80") == "3: a border is at the `top` or the `bottom`"
  expect mistake_with("two-way", "border top -0.01") == "3: `-0.01` can't be negative"
  expect mistake_with("two-way", "border top 1000.51")
    == "3: the border is deeper than the cloth is wide"
  expect mistake_with("two-way", "border top 1\nborder top 1") == "4: `border top` is given twice"
}

fn hem_mistake(lines: Str) -> Text { mistake_in("{sample}\nborder top 9\n{lines}") }

test "a hem is two corners that are level, with none beyond them" {
  expect parse(sample + "\nhem 0,60.25 0,0\nborder top 9").pieces[0].hem
    == Hem { first: 2, second: 0 }
  expect mistake_in(sample + "\nhem 0,60.25 0,0") == "12: a hem needs the cloth to have a `border`"
  expect mistake_with("two-way", "hem 0,0 0,1") == "3: `hem` has to follow a `piece`"
  expect hem_mistake("hem 0,0") == "13: expected a line like `hem 0,1050 520,1050`"
  expect hem_mistake("hem 0,0 0,60.25\nhem 0,0 0,60.25") == "14: `hem` is given twice"
  expect hem_mistake("hem 0,0 0,60") == "13: `0,60` isn't a corner of the outline"
  expect hem_mistake("hem 0,0 0.00,0") == "13: a hem needs two different corners"
  expect hem_mistake("hem 0,0 80,0") == "13: the hem's corners aren't equally far across the grain"
}

test "a hem is measured on the grain, to 0.01 mm" {
  gore = "piece gore\ncut 1\nallowance 0\ngrain 0,0 9,9\noutline 0,0 "
  expect hem_mistake(gore + "50,50 0,70\nhem 0,0 50,50") == "none"
  expect hem_mistake(gore + "20,30 50,50 0,70\nhem 0,0 50,50") == "none"
  expect hem_mistake(gore + "50,50.01 0,70\nhem 0,0 50,50.01").starts_with("18: the hem's corners")
  expect hem_mistake(gore + "20,19.99 50,50 0,70\nhem 0,0 50,50")
    == "18: the outline has a corner beyond the hem"
}

test "`arrow` is a line of one piece, with `bolt` or `cut-end`" {
  tab = "\npiece tab\ncut 1\nallowance 0\ngrain 0,0 1,0\noutline 0,0 1,0 0,1"
  expect parse(sample + "\narrow bolt" + tab).pieces.map(piece => piece.arrow) == [:bolt, none]
  expect parse(sample + tab + "\narrow cut-end").pieces.map(piece => piece.arrow)
    == [none, :cut_end]
  expect mistake_in(
    sample + "\narrow " + each("", "left", "Bolt", "cut_end", "cut end", "bolt bolt")
  ) == "12: expected `arrow bolt` or `arrow cut-end`"
  expect mistake_in(sample + "\narrow bolt\narrow " + each("bolt", "cut-end"))
    == "13: `arrow` is given twice"
  expect mistake_with("two-way", "arrow bolt") == "3: `arrow` has to follow a `piece`"
}

// It has every kind of line, and a number wherever one can go.
const full_job = """
  width 1000
  two-way
  reversible
  repeat-along 50
  repeat-across 60
  border top 9
  flaw 300,40 310,45 margin 5
  piece cuff
  cut 2
  allowance 10
  grain 0,0 30,0
  outline 0,0 80,0 0,60
  crosswise
  arrow bolt
  hem 0,0 80,0
  point tip 80,0
  piece tab
  cut 1
  allowance 0
  grain 0,0 1,0
  outline 0,0 9,0 0,9
  point tip 9,0
  match cuff.tip tab.tip
  motif cuff.tip 25,30
  """

// Returns the full job with one line moved to another's place.
fn with_line_moved(from: Size, to: Size) -> Text {
  var lines = full_job.lines()
  line = lines.remove(from)
  lines.insert(to, line)
  lines.join("\n")
}

test "nothing that's written under a piece lets the others be turned or mirrored" {
  count = full_job.lines().size
  text = with_line_moved(each(0..count), each(0..count))
  cloth = (parse(text) catch _ { return }).cloth
  above = text.cut_text("piece").0
  expect cloth.is_two_way == above.contains("two-way")
  expect cloth.is_reversible == above.contains("reversible")
}

test "the cloth's other lines may stand anywhere" {
  lines = full_job.lines()
  keyword = each("width", "repeat-along", "repeat-across", "border", "flaw")
  from = lines.find_where(line => line.starts_with(keyword)) else panic("the job has every line")
  expect parse(with_line_moved(from, each(0..lines.size))) == parse(full_job)
}

test "every length may be written with up to two decimals, and no number with more" {
  lines = full_job.lines()
  index = each(0..lines.size)
  line = lines[index]

  // Every number in the job is whole, so decimals can be added after any of them.
  end = each(1..=line.size)
  if not line[end - 1].is_digit() or line.get(end) is some('0'..='9') { return }

  (decimals, exponent) = (each(0..=5), each("", "e0", "E+00"))
  written = "{line[..end]}.{"0".repeat(decimals)}{exponent}{line[end..]}"
  text = full_job.replace(line, written)
  if decimals > 2 or line.starts_with("cut") {
    expect mistake_in(text).starts_with("{index + 1}: ")
  } else {
    expect parse(text) == parse(full_job)
  }
}
