// A layout that's safe to cut. However it was found, it has to pass the check here, which works on
// the exact outlines and shares none of the search's grid.
import ./geometry { Patch, Point, are_outlines_apart, share_no_cloth }
import ./job { Cloth, Job, Match, Motif, Piece, Positive, SeamPoint, ring_tolerance }
import ./placement { Placement, falls_at, grain_of, is_laid_as, is_upright }
import ./rings { closes_ring }

pub type Fault =
  | wrong_pieces
  | off_grain
  | wrong_way
  | wrongly_mirrored
  | off_cloth
  | hem_off_edge
  | in_border
  | on_flaw
  | overlap
  | mismatch
  | off_motif

// These claims call none of the program's code, so that a slip in the check can't change them too.
pub type Layout {
  pub readonly job: Job,
  pub readonly placements: List<Placement>,
  pub readonly patches: List<Patch>,  // The cloth that each placement takes up.
  pub readonly length: Int,           // The length to unroll.
}
  claim every laid in @placements { laid.piece < @job.pieces.size }
  claim @patches.size == @placements.size

  // Each piece has the size and shape that the job gave it, and lies as its placement says.
  claim every index, laid in @placements {
    is_laid_as(@job.pieces[laid.piece], laid, @patches[index])
  }

  // No piece overlaps another or a flaw, seam allowances included.
  claim every i, patch in @patches {
    every j in 0..i {
      share_no_cloth(patch, @patches[j]) and are_outlines_apart(patch, @patches[j])
    }
  }
  claim every patch in @patches {
    every flaw in @job.cloth.flaws {
      share_no_cloth(patch, flaw) and are_outlines_apart(patch, flaw)
    }
  }

  // Every piece lies on the length that's unrolled, but for the allowance that a hem's edge cuts
  // off.
  claim every index, laid in @placements {
    lies_on_cloth(@job.cloth, @length, @job.pieces[laid.piece], @patches[index])
  }

  // Every hem lies exactly on a scalloped edge.
  claim every index, laid in @placements {
    piece = @job.pieces[laid.piece]
    if piece.hem is not none { has_hem_on_scallops(@job.cloth, piece, @patches[index]) }
  }

  // No piece enters a border that its hem isn't on.
  claim every index, laid in @placements {
    stays_out_of_borders(@job.cloth, @job.pieces[laid.piece], @patches[index])
  }

  // Every piece follows its grain, and is turned or mirrored only if the cloth permits it.
  claim every laid in @placements {
    is_on_grain(@job, laid)
      and (@job.cloth.is_two_way or not laid.facing.is_turned)
      and (@job.cloth.is_reversible or not is_turned_over(@job, laid))
  }

  // Every copy of a piece with an `arrow` line points the way that the line says.
  claim every laid in @placements { points_as_asked(@job, laid) }

  // A crosswise piece's hems face the same edge on all its copies whose arrows point the same way.
  claim every index, laid in @placements {
    piece = @job.pieces[laid.piece]
    if piece.is_crosswise { is_upright(piece, laid, @patches[index]) }
  }

  // Each piece is cut as often as was asked, and a pair as often mirrored as not.
  claim every index, piece in @job.pieces { is_cut_as_asked(piece, index, @placements) }

  // Matched points fall at the same place in the repeat, or within 0.1 mm if they close a ring.
  claim every index, seam in @job.matches {
    slack = if closes_ring(@job.matches, index) { 10 } else { 0 }
    holds_for_every_copy(@job, seam, slack, @placements)
  }

  // Every motif point falls at the place in the repeat that was chosen, and stands as it was seen.
  claim every motif in @job.motifs {
    every laid in @placements {
      if is_named(@job, laid, motif.point) { shows_motif(@job, motif, laid) }
    }
  }

// The piece has a hem, and both its corners are this far across the cloth.
spec fn has_hem_at(piece: Piece, patch: Patch, level: Int) -> Bool {
  hem = piece.hem else return false
  patch.corners.get(hem.first)?.y == level and patch.corners.get(hem.second)?.y == level
}

spec fn has_hem_on_scallops(cloth: Cloth, piece: Piece, patch: Patch) -> Bool {
  (cloth.top_border is not none and has_hem_at(piece, patch, 0))
    or (cloth.bottom_border is not none and has_hem_at(piece, patch, cloth.width))
}

spec fn lies_on_cloth(cloth: Cloth, length: Int, piece: Piece, patch: Patch) -> Bool {
  every corner in patch.corners {
    corner.x - patch.margin >= 0
      and corner.x + patch.margin <= length
      and 0 <= corner.y <= cloth.width
      and (corner.y - patch.margin >= 0 or has_hem_at(piece, patch, 0))
      and (corner.y + patch.margin <= cloth.width or has_hem_at(piece, patch, cloth.width))
  }
}

spec fn stays_out_of_borders(cloth: Cloth, piece: Piece, patch: Patch) -> Bool {
  (if cloth.top_border is some(depth) and not has_hem_at(piece, patch, 0) {
    every corner in patch.corners { corner.y - patch.margin >= depth }
  })
    and if cloth.bottom_border is some(depth) and not has_hem_at(piece, patch, cloth.width) {
      every corner in patch.corners { corner.y + patch.margin <= cloth.width - depth }
    }
}

// The arrow's head is level with its tail. It points to the bolt, unless the piece is turned.
spec fn is_on_grain(job: Job, laid: Placement) -> Bool {
  opaque

  require laid.piece < job.pieces.size

  grain = grain_of(job.pieces[laid.piece], laid)
  falls_at(grain, laid, grain.from, laid.anchor) and any head: Point {
    falls_at(grain, laid, grain.to, head)
      and head.y == laid.anchor.y
      and if laid.facing.is_turned { head.x < laid.anchor.x } else { head.x > laid.anchor.x }
  }
}

// The table goes by whether the piece is turned, and the drawing by where its arrow's head falls.
spec fn points_as_asked(job: Job, laid: Placement) -> Bool {
  opaque

  require laid.piece < job.pieces.size

  way = job.pieces[laid.piece].arrow else return true
  grain = grain_of(job.pieces[laid.piece], laid)
  laid.facing.is_turned == (way == :cut_end) and any head: Point {
    falls_at(grain, laid, grain.to, head)
      and if way == :bolt { head.x > laid.anchor.x } else { head.x < laid.anchor.x }
  }
}

// The piece is cut the wrong way about, so the cloth's other side has to face out in the gown.
spec fn is_turned_over(job: Job, laid: Placement) -> Bool {
  require laid.piece < job.pieces.size

  laid.facing.is_mirrored and not job.pieces[laid.piece].is_pair
}

// A match or a motif is about every copy of a single piece, or every copy of one hand of a pair.
spec fn is_named(job: Job, laid: Placement, point: SeamPoint) -> Bool {
  require laid.piece < job.pieces.size

  laid.piece == point.piece
    and if job.pieces[laid.piece].is_pair { laid.facing.is_mirrored == point.is_right }
}

// The distance is at most `slack` over or under a whole number of repeats.
spec fn is_whole_repeats(distance: Int, repeat: Int?, slack: Int) -> Bool {
  period = repeat else return true
  period > 0
    and (distance.floor_mod(period) <= slack or distance.floor_mod(period) >= period - slack)
}

// Both points are on a piece that's cut once, so they turn over together.
spec fn joins_piece_to_itself(job: Job, first: Placement, second: Placement) -> Bool {
  require first.piece < job.pieces.size

  first.piece == second.piece and job.pieces[first.piece].count == 1
}

spec fn design_carries_on(
  job: Job,
  seam: Match,
  slack: Int,
  first: Placement,
  second: Placement,
) -> Bool {
  opaque

  require first.piece < job.pieces.size, second.piece < job.pieces.size

  first.facing.is_turned == second.facing.is_turned
    and if is_turned_over(job, first) or is_turned_over(job, second) {
      joins_piece_to_itself(job, first, second)
    }
    and any a: Point {
      any b: Point {
        falls_at(grain_of(job.pieces[first.piece], first), first, seam.first.point, a)
          and falls_at(grain_of(job.pieces[second.piece], second), second, seam.second.point, b)
          and is_whole_repeats(a.x - b.x, job.cloth.repeat_along, slack)
          and is_whole_repeats(a.y - b.y, job.cloth.repeat_across, slack)
      }
    }
}

spec fn holds_for_every_copy(job: Job, seam: Match, slack: Int, placements: [Placement]) -> Bool {
  opaque

  require every laid in placements { laid.piece < job.pieces.size }

  every first in placements {
    every second in placements {
      if is_named(job, first, seam.first) and is_named(job, second, seam.second) {
        design_carries_on(job, seam, slack, first, second)
      }
    }
  }
}

spec fn shows_motif(job: Job, motif: Motif, laid: Placement) -> Bool {
  opaque

  require laid.piece < job.pieces.size

  not laid.facing.is_turned and not is_turned_over(job, laid) and any spot: Point {
    falls_at(grain_of(job.pieces[laid.piece], laid), laid, motif.point.point, spot)
      and (if motif.along is some(x) { is_whole_repeats(spot.x - x, job.cloth.repeat_along, 0) })
      and (if motif.across is some(y) { is_whole_repeats(spot.y - y, job.cloth.repeat_across, 0) })
  }
}

spec fn is_cut_as_asked(piece: Piece, index: Int, placements: [Placement]) -> Bool {
  plain = placements.count(laid => laid.piece == index and not laid.facing.is_mirrored)
  mirrored = placements.count(laid => laid.piece == index and laid.facing.is_mirrored)
  if piece.is_pair {
    plain == piece.count and mirrored == piece.count
  } else {
    plain + mirrored == piece.count
  }
}

pub fn Layout.check(job: Job, placements: [Placement], length: Int) -> Layout {
  claim if succeeds {
    result.job == job and result.placements == placements and result.length == length
  }

  if not has_each_piece(job, placements) { fail Fault.wrong_pieces }
  if not placements.all(laid => follows_grain(job, laid)) { fail Fault.off_grain }
  if not placements.all(laid => obeys_arrow_line(job, laid)) { fail Fault.wrong_way }
  if not placements.all(laid => has_proper_side(job, laid)) { fail Fault.wrongly_mirrored }
  if not keeps_matches(job, placements) { fail Fault.mismatch }
  if not job.motifs.all(motif => keeps_motif(job, motif, placements)) { fail Fault.off_motif }

  patches = placements.map(laid => laid.patch(job))
  for index, laid in placements {
    check_place(job.cloth, length, job.pieces[laid.piece], patches[index])
  }

  if not patches.all(patch => is_clear_of_all(patch, job.cloth.flaws)) { fail Fault.on_flaw }
  for index, patch in patches {
    if not is_clear_of_all(patch, patches[..index]) { fail Fault.overlap }
  }

  Layout { job, placements, patches, length }
}

fn has_each_piece(job: Job, placements: [Placement]) -> Bool {
  claim if result {
    every index, piece in job.pieces { is_cut_as_asked(piece, index, placements) }
  }

  for index, piece in job.pieces {
    plain = placements.count(laid => laid.piece == index and not laid.facing.is_mirrored)
    mirrored = placements.count(laid => laid.piece == index and laid.facing.is_mirrored)
    if piece.is_pair and (plain != piece.count or mirrored != piece.count) { return false }
    if not piece.is_pair and plain + mirrored != piece.count { return false }
  }

  placements.all(laid => laid.piece < job.pieces.size)
}

fn follows_grain(job: Job, laid: Placement) -> Bool {
  require laid.piece < job.pieces.size
  claim if result {
    is_on_grain(job, laid) and (job.cloth.is_two_way or not laid.facing.is_turned)
  }

  grain = laid.facing.arrow(job.pieces[laid.piece])
  tail = laid.locate(job, grain.from)
  head = laid.locate(job, grain.to)
  prove tail == laid.anchor
  head.y == tail.y and (head.x > tail.x or (head.x < tail.x and job.cloth.is_two_way))
}

fn obeys_arrow_line(job: Job, laid: Placement) -> Bool {
  require laid.piece < job.pieces.size
  claim if result { points_as_asked(job, laid) }

  piece = job.pieces[laid.piece]
  way = piece.arrow else return true
  head = laid.locate(job, laid.facing.arrow(piece).to)
  match way {
    :bolt => head.x > laid.anchor.x
    :cut_end => head.x < laid.anchor.x
  }
}

// A single piece that's cut mirrored has to be turned over, and then shows the cloth's other side.
fn has_proper_side(job: Job, laid: Placement) -> Bool {
  not laid.facing.is_mirrored or job.pieces[laid.piece].is_pair or job.cloth.is_reversible
}

fn keeps_matches(job: Job, placements: [Placement]) -> Bool {
  require every laid in placements { laid.piece < job.pieces.size }

  for index, closes in rings.closers(job) {
    slack = if closes { ring_tolerance } else { 0 }
    if not is_matched(job, job.matches[index], slack, placements) { return false }
  }

  true
}

fn is_matched(job: Job, seam: Match, slack: Int, placements: [Placement]) -> Bool {
  require job.matches.has(seam), every laid in placements { laid.piece < job.pieces.size }
  claim if result { holds_for_every_copy(job, seam, slack, placements) }

  firsts = placements.filter(laid => laid.bears(job, seam.first))
  seconds = placements.filter(laid => laid.bears(job, seam.second))
  firsts.all(first => seconds.all(second => meet(job, seam, slack, first, second)))
}

// The design carries on across a seam only if both pieces show it the same way round, and neither
// is turned over. A piece that's cut once meets itself on either side of the cloth.
fn meet(job: Job, seam: Match, slack: Int, first: Placement, second: Placement) -> Bool {
  require first.piece < job.pieces.size, second.piece < job.pieces.size
  claim if result
      and first.piece == seam.first.piece
      and second.piece == seam.second.piece
      and (job.pieces[first.piece].is_pair or not seam.first.is_right)
      and (job.pieces[second.piece].is_pair or not seam.second.is_right) {
    design_carries_on(job, seam, slack, first, second)
  }

  (a, b) = (first.locate(job, seam.first.point), second.locate(job, seam.second.point))
  is_right_side_up = first.facing.is_mirrored == seam.first.is_right
    and second.facing.is_mirrored == seam.second.is_right
  is_in_step(a.x - b.x, job.cloth.repeat_along, slack)
    and is_in_step(a.y - b.y, job.cloth.repeat_across, slack)
    and first.facing.is_turned == second.facing.is_turned
    and (is_right_side_up or seam.is_on_one_cut(job.pieces))
}

fn keeps_motif(job: Job, motif: Motif, placements: [Placement]) -> Bool {
  require every laid in placements { laid.piece < job.pieces.size }

  placements.all(laid => not laid.bears(job, motif.point) or is_on_motif(job, motif, laid))
}

fn is_on_motif(job: Job, motif: Motif, laid: Placement) -> Bool {
  require laid.piece < job.pieces.size
  claim if result { shows_motif(job, motif, laid) }

  spot = laid.locate(job, motif.point.point)
  if motif.along is some(x) and not is_in_step(spot.x - x, job.cloth.repeat_along, 0) {
    return false
  }

  if motif.across is some(y) and not is_in_step(spot.y - y, job.cloth.repeat_across, 0) {
    return false
  }

  not laid.facing.is_turned and (job.pieces[laid.piece].is_pair or not laid.facing.is_mirrored)
}

fn is_in_step(distance: Int, repeat: Positive?, slack: Int) -> Bool {
  period = repeat else return true
  over = distance.floor_mod(period)
  min(over, period - over) <= slack
}

// Fails unless the piece lies as it should between the cloth's ends, edges and borders.
fn check_place(cloth: Cloth, length: Int, piece: Piece, patch: Patch) {
  claim if succeeds {
    lies_on_cloth(cloth, length, piece, patch)
      and stays_out_of_borders(cloth, piece, patch)
      and if piece.hem is not none { has_hem_on_scallops(cloth, piece, patch) }
  }

  is_on_top = cloth.top_border is not none and is_hem_level_with(piece, patch, 0)
  is_on_bottom = cloth.bottom_border is not none and is_hem_level_with(piece, patch, cloth.width)
  if piece.hem is not none and not (is_on_top or is_on_bottom) { fail Fault.hem_off_edge }

  top = if is_on_top { 0 } else { patch.margin }
  bottom = if is_on_bottom { cloth.width } else { cloth.width - patch.margin }
  if not patch.corners.all(corner => {
    patch.margin <= corner.x <= length - patch.margin and top <= corner.y <= bottom
  }) {
    fail Fault.off_cloth
  }

  top_depth = if is_on_top { 0 } else { cloth.top_border else 0 }
  bottom_depth = if is_on_bottom { 0 } else { cloth.bottom_border else 0 }
  if not patch.corners.all(corner => top + top_depth <= corner.y <= bottom - bottom_depth) {
    fail Fault.in_border
  }
}

fn is_hem_level_with(piece: Piece, patch: Patch, y: Int) -> Bool {
  piece.hem is some(hem) and patch.corners[hem.first].y == y and patch.corners[hem.second].y == y
}

fn is_clear_of_all(patch: Patch, others: [Patch]) -> Bool {
  others.all(other => patch.is_clear_of(other))
}
