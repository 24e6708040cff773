// Matches tie pieces into groups. Once one piece of a group is laid, the place in the repeat is
// settled for all the others.
import ./geometry { Point }
import ./job { Cloth, Job, Match, SeamPoint }
import ./placement { Facing }

// Give or take whole repeats, a piece's anchor lies `shift` from its group's origin. That's when
// the group isn't turned.
pub data Tie { group: Size, shift: Point }

// A single piece or one hand of a pair: the piece's position, and whether it's the right hand.
pub type Hand = (Size, Bool)

// The earlier matches leave this one's points `miss` apart in the repeat.
pub data Conflict { seam: Match, miss: Point }

// Returns a tie for each hand that has a match.
pub fn tie_up(job: Job) -> Map<Hand, Tie> {
  var ties = Map<Hand, Tie>()
  for seam in job.matches {
    first = tie_for(edit ties, seam.first)
    second = tie_for(edit ties, seam.second)
    gap = place(job, first, seam.first).minus(place(job, second, seam.second))
    if first.group == second.group {
      miss = least_in_repeat(job.cloth, gap)
      if miss.x != 0 or miss.y != 0 { fail Conflict { seam, miss } }
      continue
    }

    for hand in ties.keys() {
      tie = ties[hand]
      if tie.group == second.group {
        ties[hand] = Tie { group: first.group, shift: tie.shift.plus(gap) }
      }
    }
  }

  ties
}

// A hand that's new starts a group of its own.
fn tie_for(edit ties: Map<Hand, Tie>, point: SeamPoint) -> Tie {
  alone = Tie { group: ties.size, shift: Point { x: 0, y: 0 } }
  ties.get_or_insert((point.piece, point.is_right), alone)
}

fn place(job: Job, tie: Tie, point: SeamPoint) -> Point {
  tie.shift.plus(
    Facing { is_mirrored: point.is_right }.offset(job.pieces[point.piece], point.point)
  )
}

fn least_in_repeat(cloth: Cloth, gap: Point) -> Point {
  Point { x: least_miss(gap.x, cloth.repeat_along), y: least_miss(gap.y, cloth.repeat_across) }
}

fn least_miss(gap: Int, repeat: Int?) -> Int {
  period = repeat else return 0
  min(gap.floor_mod(period), (-gap).floor_mod(period))
}
