type Lane = Int where 0 <= it <= 2
type Place = Int where 0 <= it <= 30
type Length = Int where 1 <= it <= 6
type Stretch = (Lane, Place, Length)

fn spans_of(stretches: [Stretch]) -> List<Span> {
  stretches.map(((lane, start, length)) => Span { lane, start, end: start + length })
}

test "sliding finds the first clear step, as trying each in turn does" (
  taken: List<Stretch>,
  moving: List<Stretch>,
  from: Place,
  step: Length,
  limit: Place,
) {
  var lanes = Lanes.new(4, 1)
  lanes.occupy(spans_of(taken), 1, 2)

  expected = List.filled_by(31, count => from + count * step).first_where(x => {
    x <= limit and spans_of(moving).all(a => spans_of(taken).all(b => {
      a.lane != b.lane or a.end + x <= b.start + 2 or b.end + 2 <= a.start + x
    }))
  })

  expect lanes.slide(spans_of(moving), 1, from, step, limit) == expected
}

test "what's beyond the cloth's edges is left out" {
  var lanes = Lanes.new(2, 1)
  lanes.occupy(List.filled_by(20, lane => Span { lane, start: 0, end: 5 }), -10, 0)
  expect lanes.slide([Span { lane: 0, start: 0, end: 1 }], each(-1..=3), 0, 1, 9) == 5
}
