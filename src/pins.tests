import ./samples

fn pins_of(lines: Str) -> List<Pin?> {
  pieces = samples.flags_with_points(["a", "b", "c"])
  job = samples.job("width 100; repeat-along 50; repeat-across 20; {lines}", pieces)
  pins = pin_down(job, ties.tie_up(job))
  [0, 1, 2].map(piece => pins.get((piece, false)))
}

test "motifs pin a whole group, each in the directions that it gives" {
  expect pins_of("match a.tip b.base; motif b.tip 90,any; motif a.foot any,35")
    == [Pin { x: 1000, y: 500 }, Pin { x: 5000, y: 500 }, none]
}

test "motifs on one piece or one group have to agree exactly" {
  first = "match a.base b.base; motif a.base 1,2; motif {each("a", "b")}"
  expect pins_of("{first}.tip 141,62")[0] == Pin { x: 10_100, y: 6200 }
  expect pins_of("{first}.tip 40.99,any") fails :motif_misses(_, Point { x: 1, y: 0 })
  expect pins_of("{first}.foot any,12.01") fails :motif_misses(_, Point { x: 0, y: 1 })
}
