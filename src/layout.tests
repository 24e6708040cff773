import ./geometry { Point }
import ./placement { Facing }
import ./samples

const plain = Facing {}
const turned = Facing { is_turned: true }
const mirrored = Facing { is_mirrored: true }

// Lays the first piece with its anchor at this place, in hundredths of a millimeter.
fn at(x: Int, y: Int, facing: Facing = plain) -> Placement {
  Placement { piece: 0, facing, anchor: Point { x, y } }
}

fn fault_in(job: Job, placements: [Placement], length: Int = 20_000) -> Fault? {
  _ = Layout.check(job, placements, length) catch found { return found }
  none
}

// Checks flags that are laid on 200 mm of cloth.
fn fault(cloth: Str, cut: Str, placements: [Placement]) -> Fault? {
  fault_in(samples.job(cloth, samples.flag("a", cut)), placements)
}

test "a piece has to be on the cloth, allowance and all" {
  expect fault("width 100", "1", [each(at(500, 500), at(15_500, 6500))]) is none
  outside = each(at(499, 500), at(500, 499), at(15_501, 500), at(500, 6501))
  expect fault("width 100", "1", [outside]) == :off_cloth
}

test "allowances may not overlap each other or a flaw" {
  expect fault("width 100", "2", [at(500, 500), at(5500, 500)]) is none
  expect fault("width 100", "2", [at(500, 500), at(5499, 500)]) == :overlap
  expect fault("width 100; flaw 52,5 margin 2", "1", [at(500, 500)]) is none
  expect fault("width 100; flaw 52,5 margin 2.01", "1", [at(500, 500)]) == :on_flaw
  expect fault("width 100; flaw 15,15", "1", [at(500, 500)]) == :on_flaw
}

test "a piece is turned or mirrored only on cloth that permits it" {
  expect fault("width 100; reversible", "1", [at(5000, 5000, turned)]) == :off_grain
  expect fault("width 100; two-way", "1", [at(5000, 5000, turned)]) is none
  expect fault("width 100; two-way", "1", [at(5000, 5000, mirrored)]) == :wrongly_mirrored
  expect fault("width 100; reversible", "1", [at(5000, 5000, mirrored)]) is none
}

test "a pair is one left and one right" {
  cloth = each("width 100", "width 100; reversible")
  expect fault(cloth, "1 pair", [at(500, 5000), at(9000, 5000, mirrored)]) is none
  expect fault(cloth, "1 pair", [at(500, 5000), at(9000, 5000)]) == :wrong_pieces
  expect fault(cloth, "1 pair", [at(500, 5000, mirrored), at(9000, 5000, mirrored)])
    == :wrong_pieces
}

test "no piece is missing or extra" {
  expect fault("width 100", "2", [at(500, 500)]) == :wrong_pieces
  expect fault("width 100", "1", [at(500, 500), at(9000, 500)]) == :wrong_pieces
  expect fault("width 100", "1", [at(500, 500), Placement { ..at(9000, 500), piece: 1 }])
    == :wrong_pieces
}

// Checks two flags, where the first one's tip has to match the second one's square corner.
fn match_fault(cloth: Str, first: Placement, second: Placement) -> Fault? {
  pieces = samples.flag("a", "1") + "point tip 40,0\n" + samples.flag("b", "1") + "point base 0,0\n"
  job = samples.job("width 200; two-way; reversible; {cloth}", pieces + "match a.tip b.base")
  fault_in(job, [first, Placement { ..second, piece: 1 }], length: 90_000)
}

test "matched points are a whole number of repeats apart" {
  cloth = "repeat-along 63.5; repeat-across 25"
  expect match_fault(cloth, at(500, 500), at(4500 + 6350, 500 + 5000)) is none
  expect match_fault(cloth, at(500, 500), at(4500 + 6351, 500 + 5000)) == :mismatch
  expect match_fault(cloth, at(500, 500), at(4500 + 6350, 500 + 4999)) == :mismatch
  expect match_fault("repeat-along 63.5", at(500, 500), at(4500 + 6350, 777)) is none
}

test "matched pieces lie the same way round, and aren't turned over" {
  cloth = "repeat-along 100"
  expect match_fault(cloth, at(5000, 5000, turned), at(21_000, 5000, turned)) is none
  expect match_fault(cloth, at(5000, 5000), at(29_000, 5000, turned)) == :mismatch
  expect match_fault(cloth, at(5000, 5000), at(29_000, 5000, mirrored)) == :mismatch
}

test "neither side of a match is turned over, even if the points meet" {
  cloth = "repeat-along 100"
  expect match_fault(cloth, at(5000, 5000), at(29_000, 5000)) is none
  expect match_fault(cloth, at(5000, 5000, mirrored), at(29_000, 5000)) == :mismatch
  expect match_fault(cloth, at(5000, 5000, mirrored), at(29_000, 5000, mirrored)) == :mismatch
}

test "a match holds for every copy of the hand that it names, and not for the other hand" {
  lines = "2 pairs\npoint base 0,0\nrepeat-along 50\nmatch a.left.base a.left.base"
  rights = [at(1234, 13_500, mirrored), at(9876, 13_500, mirrored)]
  expect fault("width 200", lines, rights + [at(500, 500), at(each(5500, 5510), 500)]) is none
  expect fault("width 200", lines, rights + [at(500, 500), at(5511, 500)]) == :mismatch
}

// Checks two flags that are matched at their square corners, and then at their tips.
fn ring_fault(second_tip: Str, second: Placement) -> Fault? {
  pieces = samples.flag("a", "1")
    + "point base 0,0\npoint tip 40,0\n"
    + samples.flag("b", "1")
    + "point base 0,0\npoint tip {second_tip}\n"
    + "match a.base b.base\nmatch a.tip b.tip"
  job = samples.job("width 100; repeat-along 60; repeat-across 25", pieces)
  fault_in(job, [at(500, 500), Placement { ..second, piece: 1 }])
}

test "only the match that closes a ring may miss, and by at most 0.1 mm each way" {
  expect ring_fault(each("40.1,0.1", "39.9,-0.1"), at(6500, 500)) is none
  expect ring_fault(each("40.11,0", "39.89,0", "40,0.11", "40,-0.11"), at(6500, 500)) == :mismatch
  expect ring_fault("39.99,0", at(6501, 500)) == :mismatch
}

test "a piece may touch a border, but its allowance stays out" {
  cloth = "width 100; border top 10; border bottom 20"
  expect fault(cloth, "1", [at(500, each(1500, 4500))]) is none
  expect fault(cloth, "1", [at(500, each(1499, 4501))]) == :in_border
}

// As it's drawn, the flag's 40 mm side faces the top edge.
const hemmed = "1\nhem 0,0 40,0"

test "a hem lies exactly on a scalloped edge" {
  cloth = "width 100; reversible; border"
  expect fault("{cloth} top 10", hemmed, [at(500, 0)]) is none
  expect fault("{cloth} bottom 10", hemmed, [at(500, 10_000, mirrored)]) is none
  expect fault("{cloth} top 10", hemmed, [at(500, each(-1, 1, 500, 5000))]) == :hem_off_edge
  expect fault("{cloth} bottom 10", hemmed, [at(500, 0)]) == :hem_off_edge
  expect fault("{cloth} top 10", hemmed, [at(500, 10_000, mirrored)]) == :hem_off_edge
}

test "a hem's edge cuts off only the allowance that's past it" {
  expect fault("width 35; border top 10", hemmed, [at(500, 0)]) is none
  expect fault("width 34.99; border top 10", hemmed, [at(500, 0)]) == :off_cloth
  expect fault("width 35; border top 10", hemmed, [at(each(499, 15_501), 0)]) == :off_cloth
  expect fault("width 35; reversible; border top 10", hemmed, [at(500, 0, mirrored)]) == :off_cloth
}

test "a piece with its hem on one border stays out of the other" {
  cloth = "width 100; reversible; border top 65; border bottom 65"
  (on_top, on_bottom) = (at(500, 0), at(500, 10_000, mirrored))
  expect fault(cloth, hemmed, [each(on_top, on_bottom)]) is none
  expect fault(cloth.replace("bottom 65", "bottom 65.01"), hemmed, [on_top]) == :in_border
  expect fault(cloth.replace("top 65", "top 65.01"), hemmed, [on_bottom]) == :in_border
}

const motif_cloth = "width 200; two-way; reversible; repeat-along 50; repeat-across 60"

test "a motif's point is exactly at its place in the repeat, on every copy" {
  lines = "2\npoint tip 40,0\nmotif a.tip"
  first = at(500, 500)
  expect fault(motif_cloth, "{lines} 95,65", [first, at(5500, 12_500)]) is none
  expect fault(motif_cloth, "{lines} 95,65", [first, each(at(5501, 500), at(5500, 6499))])
    == :off_motif
  expect fault(motif_cloth, "{lines} any,65", [first, at(5501, 500)]) is none
  expect fault(motif_cloth, "{lines} 95,any", [first, at(5500, 6499)]) is none
}

test "the hand that has a motif is neither turned nor turned over, and the other may be turned" {
  lines = "\npoint base 0,0\nmotif a"
  expect fault(motif_cloth, "1{lines}.base 0,0", [at(5000, 6000, each(turned, mirrored))])
    == :off_motif
  pair = [at(5123, 12_345, turned), at(15_000, 6000, mirrored)]
  expect fault(motif_cloth, "1 pair{lines}.right.base 0,0", pair) is none
  expect fault(motif_cloth, "1 pair{lines}.base 0,0", pair) == :off_motif
}

test "every copy and both hands point the way that their `arrow` line says" {
  cloth = "width 200; two-way; reversible"
  lines = "{each("2", "1 pair")}\n{each("", "crosswise")}\narrow"
  first_is_turned = each(false, true)
  second_is_turned = each(false, true)
  both = [
    at(5000, 5000, Facing { is_turned: first_is_turned }),
    at(15_000, 15_000, Facing { is_turned: second_is_turned, is_mirrored: true }),
  ]

  expect fault(cloth, "{lines} bolt", both)
    == if first_is_turned or second_is_turned { :wrong_way } else { none }
  expect fault(cloth, "{lines} cut-end", both)
    == if first_is_turned and second_is_turned { none } else { :wrong_way }
}

test "an `arrow` line doesn't permit a turn on one-way cloth" {
  expect fault("width 100", "1\narrow cut-end", [at(5000, 5000, turned)]) == :off_grain
}
