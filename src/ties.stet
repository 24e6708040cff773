// Matches tie pieces into groups. Once one piece of a group is laid, the place in the repeat is
// settled for all the others.
import ./geometry { Point }
import ./job { Cloth, Job, Match, SeamPoint, ring_tolerance }
import ./placement { Facing }
import ./refusals { Refusal }

// Give or take whole repeats, a piece's anchor lies `shift` from its group's origin. That's when
// the group isn't turned.
pub data Tie { group: Size, shift: Point }

// A single piece or one hand of a pair: the piece's position, and whether it's the right hand.
pub type Hand = (Size, Bool)

const no_gap = Point { x: 0, y: 0 }

// Returns a tie for each hand that its matches constrain.
pub fn tie_up(job: Job) -> Map<Hand, Tie> {
  var ties = Map<Hand, Tie>()
  for seam in job.matches {
    apart = offset(job, seam.first).minus(offset(job, seam.second))

    // Such a match needs no tie, and one would stop its piece from being turned over. An exact
    // match still gets one, so that the jobs which have them keep their layouts.
    if seam.is_on_one_cut(job.pieces) and ring_miss(job.cloth, seam, apart) != no_gap { continue }

    first = tie_for(edit ties, seam.first)
    second = tie_for(edit ties, seam.second)
    gap = first.shift.minus(second.shift).plus(apart)
    if first.group == second.group {
      _ = ring_miss(job.cloth, seam, gap)
      continue
    }

    for hand in ties.keys() {
      tie = ties[hand]
      if tie.group == second.group {
        ties[hand] = Tie { group: first.group, shift: tie.shift.plus(gap) }
      }
    }
  }

  ties
}

// Returns true if a single piece with no tie still meets itself once it's turned over. A crosswise
// piece is then measured from its arrow's other end, so its points may round differently.
pub fn holds_turned_over(job: Job, index: Size) -> Bool {
  (piece, facing) = (job.pieces[index], Facing { is_mirrored: true })
  job.matches.filter(seam => seam.first.piece == index).all(seam => {
    gap = facing.offset(piece, seam.first.point).minus(facing.offset(piece, seam.second.point))
    max(least_miss(gap.x, job.cloth.repeat_along), least_miss(gap.y, job.cloth.repeat_across))
      <= ring_tolerance
  })
}

// A hand that's new starts a group of its own.
fn tie_for(edit ties: Map<Hand, Tie>, point: SeamPoint) -> Tie {
  alone = Tie { group: ties.size, shift: no_gap }
  ties.get_or_insert((point.piece, point.is_right), alone)
}

// Returns the way from a hand's anchor to a point, when it's neither turned nor turned over.
pub fn offset(job: Job, point: SeamPoint) -> Point {
  Facing { is_mirrored: point.is_right }.offset(job.pieces[point.piece], point.point)
}

// Returns how far a match that closes a ring misses by, and fails if that's too far.
fn ring_miss(cloth: Cloth, seam: Match, gap: Point) -> Point {
  miss = Point {
    x: least_miss(gap.x, cloth.repeat_along),
    y: least_miss(gap.y, cloth.repeat_across),
  }

  if max(miss.x, miss.y) > ring_tolerance { fail Refusal.ring_misses(seam, miss) }
  miss
}

pub fn least_miss(gap: Int, repeat: Int?) -> Int {
  period = repeat else return 0
  min(gap.floor_mod(period), (-gap).floor_mod(period))
}
