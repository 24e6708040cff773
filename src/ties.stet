// Matches tie pieces into groups. Once one piece of a group is laid, the place in the repeat is
// settled for all the others.
import ./geometry { Point }
import ./job { Cloth, Job, Match, SeamPoint }
import ./placement { Facing }
import ./refusals { Refusal }
import ./repeats

// Give or take whole repeats, a piece's anchor lies `shift` from its group's origin. That's when
// the group isn't turned.
pub data Tie { group: Size, shift: Point }

// A single piece or one hand of a pair: the piece's position, and whether it's the right hand.
pub type Hand = (Size, Bool)

const no_gap = Point { x: 0, y: 0 }

// Returns a tie for each hand that its matches constrain.
pub fn tie_up(job: Job) -> Map<Hand, Tie> {
  var ties = Map<Hand, Tie>()
  for seam in job.matches {
    apart = offset(job, seam.first).minus(offset(job, seam.second))

    // Its points are as far apart wherever the piece lies, so this ties the piece to nothing.
    if seam.is_on_one_cut(job.pieces) {
      check_ring(job.cloth, seam, apart)
      continue
    }

    first = tie_for(edit ties, seam.first)
    second = tie_for(edit ties, seam.second)
    gap = first.shift.minus(second.shift).plus(apart)
    if first.group == second.group {
      check_ring(job.cloth, seam, gap)
      continue
    }

    for hand in ties.keys() {
      tie = ties[hand]
      if tie.group == second.group {
        ties[hand] = Tie { group: first.group, shift: tie.shift.plus(gap) }
      }
    }
  }

  ties
}

// A hand that's new starts a group of its own.
fn tie_for(edit ties: Map<Hand, Tie>, point: SeamPoint) -> Tie {
  alone = Tie { group: ties.size, shift: no_gap }
  ties.get_or_insert((point.piece, point.is_right), alone)
}

// Returns the way from a hand's anchor to a point, when it's neither turned nor turned over.
pub fn offset(job: Job, point: SeamPoint) -> Point {
  Facing { is_mirrored: point.is_right }.offset(job.pieces[point.piece], point.point)
}

// Fails if a match that closes a ring misses by too much.
fn check_ring(cloth: Cloth, seam: Match, gap: Point) {
  miss = repeats.miss(cloth, gap)
  if not repeats.is_near_enough(miss) { fail Refusal.ring_misses(seam, miss) }
}
