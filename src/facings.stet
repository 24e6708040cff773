// Decides which ways a hand may face: whether it's turned end for end, and whether it's mirrored.
import ./geometry { Point }
import ./job { Cloth, Job, Match, Piece }
import ./pins { Pin }
import ./placement { Facing }
import ./refusals { Refusal }
import ./repeats { no_miss }
import ./ties { Hand }

// A hand has a pin if it has a motif, or is matched with one that has.
pub fn facings_for(job: Job, hand: Hand, pin: Pin?) -> List<Facing> {
  (index, is_right) = hand
  turns = turns_for(job.cloth, job.pieces[index], pin)
  mirrorings: List<Bool> = if may_turn_over(job, index) { [false, true] } else { [is_right] }
  mirrorings.flat_map(is_mirrored => turns.map(is_turned => Facing { is_turned, is_mirrored }))
}

// Returns whether a hand is turned, for each way that its arrow may point.
fn turns_for(cloth: Cloth, piece: Piece, pin: Pin?) -> List<Bool> {
  match piece.arrow {
    none => if cloth.is_two_way and pin is none { [false, true] } else { [false] }
    some(:bolt) => [false]
    some(:cut_end) => {
      if not cloth.is_two_way { fail Refusal.arrow_against_nap(piece.name) }
      if pin is not none { fail Refusal.arrow_against_motif(piece.name) }
      [true]
    }
  }
}

// A single piece may be cut mirrored on reversible cloth, unless a motif or a match keeps it right
// side up.
fn may_turn_over(job: Job, index: Size) -> Bool {
  job.cloth.is_reversible
    and not job.pieces[index].is_pair
    and not job.motifs.any(motif => motif.point.piece == index)
    and job.matches.all(seam => not seam.names(index) or lets_piece_turn_over(job, seam))
}

// Every match keeps its pieces right side up, except a near miss between two points of a piece
// that's cut once. That has to stay near enough once the piece is turned over, since a crosswise
// piece is then measured from its arrow's other end, and its points may round differently.
fn lets_piece_turn_over(job: Job, seam: Match) -> Bool {
  seam.is_on_one_cut(job.pieces)
    and own_miss(job, seam, Facing {}) != no_miss
    and repeats.is_near_enough(own_miss(job, seam, Facing { is_mirrored: true }))
}

// Returns how far a piece misses its match with itself when it faces this way.
fn own_miss(job: Job, seam: Match, facing: Facing) -> Point {
  piece = job.pieces[seam.first.piece]
  gap = facing.offset(piece, seam.first.point).minus(facing.offset(piece, seam.second.point))
  repeats.miss(job.cloth, gap)
}
