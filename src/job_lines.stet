// The lines of a job file, and the values that can be written on them.
import unicode
import ./geometry { Margin, Point }
import ./job { Positive }
import ./millimeters

// Something that's wrong with a job file. It has no line if it's about the file as a whole.
pub data Mistake { line: Int?, message: Text }

pub data Line { number: Int, keyword: Str, values: List<Str> }

// Splits a file into its lines' words, leaving out comments and blank lines.
pub fn split(text: Str) -> List<Line> {
  var lines = List<Line>()
  for index, line in text.lines().flat_map(part => unicode.split_where(part, is_line_break)) {
    words = line.cut('#').0.words().list()
    keyword = words.first() else continue
    lines.push(Line { number: index + 1, keyword, values: words[1..] })
  }

  lines
}

// `lines` only knows LF and CR LF. A comment that ran on past one of these would hide a line.
fn is_line_break(char: Char) -> Bool {
  char is '\r' | '\u{b}' | '\u{c}' | '\u{85}' | '\u{2028}' | '\u{2029}'
}

// Finds the line with a keyword that may only be given once.
pub fn find(lines: [Line], keyword: Str) -> Line? {
  found = lines.filter(line => line.keyword == keyword)
  if found.get(1) is some(again) { fail again.mistake("`{keyword}` is given twice") }
  found.first()
}

pub fn has_flag(lines: [Line], keyword: Str) -> Bool {
  line = find(lines, keyword) else return false
  if not line.values.is_empty() { fail line.expected(keyword) }
  true
}

pub fn Line.mistake(self, message: Str) -> Mistake { Mistake { line: @number, message } }

pub fn Line.expected(self, example: Str) -> Mistake { @mistake("expected a line like `{example}`") }

pub fn Line.check_name(self, name: Str) {
  if name.chars.any(char => char == '.' or char.is_unsafe_to_print()) {
    fail @mistake("a name can't have a dot or a control character")
  }
}

pub fn Line.length(self, word: Str) -> Int {
  millimeters.read(word) else fail @mistake(
    "`{word}` isn't a number of millimeters, up to 100000 and with at most two decimals"
  )
}

pub fn Line.positive(self, word: Str) -> Positive {
  Positive.of(@length(word)) else fail @mistake("`{@keyword}` has to be more than 0")
}

pub fn Line.margin(self, word: Str) -> Margin {
  Margin.of(@length(word)) else fail @mistake("`{word}` can't be negative")
}

pub fn Line.point(self, word: Str) -> Point {
  (x, some(y)) = word.cut(',') else fail @mistake("`{word}` isn't a point like `120,45.5`")
  if x.is_empty() or y.is_empty() { fail @mistake("a point has no space at its comma") }
  Point { x: @length(x), y: @length(y) }
}
