// The cutting table: all that's worked out once for a job, before any piece is laid.
import ./bands { Band, next_in_step }
import ./job { Cloth, Job, Positive }
import ./lanes { Lanes }
import ./placement { Facing }
import ./profile
import ./stencil { Stencil, scattered }
import ./ties { Hand, Tie }

pub data TooWide { piece: Text, width: Int }

// The piece would fit across the cloth, but not without entering a border.
pub data InBorder { piece: Text, width: Int }

// The matches that this piece is tied into leave one of the pieces over an edge of the cloth, or
// in a border.
pub data MatchedOffCloth { piece: Text }

// One way to lay a piece that the cloth permits.
pub data Pose {
  stencil: Stencil,
  band: Band,
  tie: Tie?,               // Here the shift leads to the stencil's corner, and allows for a turn.
  levels: List<Int> = [],  // Each y to try, unless the pose's group has settled that.
}

// One shape to cut, as the positions of its poses.
pub type Cut = List<Size> where it.size > 0

pub data Table {
  cloth: Cloth,
  grid: Positive,
  bare_cloth: Lanes,  // Only the flaws are taken.
  poses: List<Pose>,
  cuts: List<Cut>,
  area: i128 = 0,  // The area of all the cuts together.
}

pub fn Table.new(job: Job, grid: Positive) -> Table {
  var bare_cloth = Lanes(job.cloth.width, grid)
  for flaw in job.cloth.flaws { bare_cloth.occupy(profile.trace(flaw, grid), 0, 0) }

  var table = Table { cloth: job.cloth, grid, bare_cloth, poses: [], cuts: [] }
  job_ties = ties.tie_up(job)
  for index, piece in job.pieces {
    table.add_cuts(job, (index, false), job_ties.get((index, false)))
    if piece.is_pair {
      table.add_cuts(job, (index, true), job_ties.get((index, true)))
    }
  }

  for index in 0..table.poses.size {
    levels = table.levels_for(table.poses[index])
    if levels.is_empty() {
      fail MatchedOffCloth { piece: job.pieces[table.poses[index].stencil.piece].name }
    }

    table.poses[index].levels = scattered(levels)
  }

  table
}

fn Table.add_cuts(edit self, job: Job, hand: Hand, tie: Tie?) {
  (index, is_right) = hand
  piece = job.pieces[index]
  may_turn_over = @cloth.is_reversible and not piece.is_pair and tie is none
  mirrorings: List<Bool> = if may_turn_over { [false, true] } else { [is_right] }
  turns: List<Bool> = if @cloth.is_two_way { [false, true] } else { [false] }

  var cut = List<Size>()
  for is_mirrored in mirrorings {
    for is_turned in turns {
      stencil = Stencil(job, index, Facing { is_turned, is_mirrored }, @grid)
      if stencil.width > @cloth.width { fail TooWide { piece: piece.name, width: stencil.width } }
      band = bands.band_for(job, stencil)
        else fail InBorder { piece: piece.name, width: stencil.width }
      cut.push(@poses.size)
      @poses.push(Pose {
        stencil,
        band,
        tie: tie.map(to_anchor => tie_to_corner(to_anchor, stencil)),
      })
    }
  }

  @area += i128(@poses[cut[0]].stencil.area) * piece.count
  @cuts.grow_by(piece.count, cut)
}

fn tie_to_corner(tie: Tie, stencil: Stencil) -> Tie {
  shift = Facing { is_turned: stencil.facing.is_turned }.apply(tie.shift)
  Tie { ..tie, shift: shift.minus(stencil.anchor) }
}

// The first piece of a group has to leave the others a place on the cloth. Such levels may all be
// off the grid. But if there are any, one of them has some piece of the group at the top of its
// band.
fn Table.levels_for(self, pose: Pose) -> List<Int> {
  band = pose.band
  var levels = [band.first] + band.levels_in_step(0, @grid)
  levels.dedup()
  (some(tie), some(repeat)) = (pose.tie, @cloth.repeat_across) else return levels

  // For each piece of the group, how far below this one it lies, and where it may.
  group = @poses.filter_map(other => {
    other_tie = try other.tie
    if other_tie.group != tie.group { return none }
    if other.stencil.facing.is_turned != pose.stencil.facing.is_turned { return none }
    (other_tie.shift.y - tie.shift.y, other.band)
  })

  levels += group.map(((drop, theirs)) => next_in_step(band.first, theirs.first - drop, repeat))
  levels.sort()
  levels.dedup()
  levels.filter(y => group.all(((drop, theirs)) => theirs.has_level_in_step(y + drop, repeat)))
}
