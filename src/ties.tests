import ./samples

fn ties_of(cloth: Str, matches: Str) -> Map<Hand, Tie> {
  pieces = samples.flags_with_points(["a", "b", "c", "d"])
  tie_up(samples.job("width 100; {cloth}; {matches}", pieces))
}

test "a match joins two groups into one" {
  ties = ties_of("repeat-along 99", "match a.tip b.base; match c.foot d.base; match b.tip d.base")
  expect ties.all((_, tie) => tie.group == 0)
  expect [0, 1, 2, 3].map(piece => ties[(piece, false)].shift)
    == [(0, 0), (4000, 0), (8000, -3000), (8000, 0)].map(((x, y)) => Point { x, y })
}

test "a ring of matches has to come to a whole number of repeats" {
  ring = "match a.tip b.base; match b.tip c.base; match c.tip a.base"
  expect ties_of("repeat-along 60; repeat-across 7", ring).size == 3
  expect ties_of("repeat-across 7", ring).size == 3
  expect ties_of("repeat-along 50", ring) fails :ring_misses(_, Point { x: 2000, y: 0 })
}

test "a piece's match with itself is a ring too" {
  own = "match a.base a.foot"
  expect ties_of("repeat-across 16", own) fails :ring_misses(_, Point { x: 0, y: 200 })
}

test "small misses don't add up, since each ring is measured from the exact matches" {
  rings = "match a.base b.base; match b.base c.base; match a.tip b.base; match b.tip c.base"
  expect ties_of("repeat-along 40.1", rings).all((_, tie) => tie.shift == no_gap)
}
