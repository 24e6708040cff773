// The cutting table: all that's worked out once for a job, before any piece is laid.
import ./bands { Band, next_in_step }
import ./facings
import ./job { Cloth, Count, Job, Positive }
import ./lanes { Lanes }
import ./pins { Pin }
import ./placement { Facing }
import ./profile
import ./refusals { Refusal }
import ./stencil { Stencil, scattered }
import ./ties { Hand, Tie }

// One way to lay a piece that the cloth permits. If a match or a motif rules it out, it's in no
// cut.
pub data Pose {
  stencil: Stencil,
  band: Band,
  tie: Tie?,               // Here the shift leads to the stencil's corner, and allows for a turn.
  pin: Pin,                // This is about the stencil's corner too.
  levels: List<Int> = [],  // Each y to try, unless the pose's group has settled that.
}

// One shape to cut, as the positions of its poses.
pub type Cut = List<Size> where it.size > 0

// A pose that's matched with another, and so lies `drop` below that, give or take whole repeats.
type Partner { drop: Int, band: Band, has_hem: Bool }

pub data Table {
  cloth: Cloth,
  grid: Positive,
  bare_cloth: Lanes,  // Only the flaws are taken.
  poses: List<Pose>,
  cuts: List<Cut>,
  area: i128 = 0,  // The area of all the cuts together.
}

// Fails with a `Refusal` if the job has no layout.
pub fn Table.new(job: Job, grid: Positive) -> Table {
  bare_cloth = lanes_with_flaws(job, grid)
  var table = Table { cloth: job.cloth, grid, bare_cloth, poses: [], cuts: [] }
  job_ties = ties.tie_up(job)
  job_pins = pins.pin_down(job, job_ties)

  // There's one of these for each hand. Its group or its motifs may yet rule out some of its poses.
  var drafts = List<Cut>()
  for hand in hands_of(job) {
    drafts.push(table.add_poses(job, hand, job_ties.get(hand), job_pins.get(hand)))
  }

  for draft in drafts {
    piece = job.pieces[table.piece_of(draft)]
    group = drafts.filter(other => table.are_tied(draft, other))
    cut = table.settle_levels(draft, group) else fail refusals.why_no_level(
      job,
      piece,
      group.map(other => job.pieces[table.piece_of(other)]),
    )

    table.add_copies(cut, piece.count)
  }

  table
}

fn lanes_with_flaws(job: Job, grid: Positive) -> Lanes {
  overhang = job.pieces.map(piece => piece.overhang()).max() else 0
  var lanes = Lanes(job.cloth.width, grid, overhang)
  for flaw in job.cloth.flaws { lanes.occupy(profile.trace(flaw, grid), 0, 0) }
  lanes
}

fn hands_of(job: Job) -> List<Hand> {
  var hands = List<Hand>()
  for index, piece in job.pieces {
    hands.push((index, false))
    if piece.is_pair { hands.push((index, true)) }
  }

  hands
}

// Adds each way that a hand could lie if it were alone on the cloth.
fn Table.add_poses(edit self, job: Job, hand: Hand, tie: Tie?, pin: Pin?) -> Cut {
  (index, is_right) = hand
  piece = job.pieces[index]
  stencils = facings.facings_for(job, hand, pin).map(facing => Stencil(job, index, facing, @grid))

  width = stencils[0].width - piece.overhang()
  if width > @cloth.width { fail Refusal.too_wide(piece.name, width) }
  if piece.hem is not none
      and not stencils.any(stencil => bands.has_hem_toward_scallops(job, stencil)) {
    side = if not piece.is_pair { "" } else if is_right { " right" } else { " left" }
    fail Refusal.hem_faces_away(piece.name + side)
  }

  var cut = List<Size>()
  for stencil in stencils {
    for band in bands.bands_for(job, stencil) {
      cut.push(@poses.size)
      @poses.push(Pose {
        stencil,
        band,
        tie: tie.map(to_anchor => tie_to_corner(to_anchor, stencil)),
        pin: (pin else Pin {}).minus(stencil.anchor),
      })
    }
  }

  Cut.of(cut) else fail Refusal.in_border(piece.name, width)
}

fn tie_to_corner(tie: Tie, stencil: Stencil) -> Tie {
  shift = Facing { is_turned: stencil.facing.is_turned }.apply(tie.shift)
  Tie { ..tie, shift: shift.minus(stencil.anchor) }
}

fn Table.piece_of(self, cut: Cut) -> Size { @poses[cut[0]].stencil.piece }

fn Table.are_tied(self, cut: Cut, other: Cut) -> Bool {
  @poses[cut[0]].tie is some(tie) and @poses[other[0]].tie?.group == tie.group
}

// Gives each of a draft's poses its levels, and returns those that have any.
fn Table.settle_levels(edit self, draft: Cut, group: [Cut]) -> Cut? {
  for pose in draft {
    @poses[pose].levels = scattered(@levels_for(@poses[pose], group))
  }

  Cut.of(draft.filter(pose => not @poses[pose].levels.is_empty()))
}

fn Table.add_copies(edit self, cut: Cut, count: Count) {
  @area += i128(@poses[cut[0]].stencil.area) * count
  @cuts.grow_by(count, cut)
}

// The first piece of a group has to leave the others a place on the cloth. Such levels may all be
// off the grid. But if there are any, one of them has some piece of the group at the top of its
// band.
fn Table.levels_for(self, pose: Pose, group: [Cut]) -> List<Int> {
  band = pose.band
  var levels = [band.first] + band.levels_in_step(0, @grid)
  levels.dedup()

  partners = group.map(draft => @partners(pose, draft))
  if partners.any(choices => choices.is_empty()) { return [] }
  repeat = @cloth.repeat_across else return levels

  for partner in partners.flat_map(choices => choices) {
    // A hem is never on the grid but by chance, so each level that suits it has to be listed.
    target = partner.band.first - partner.drop
    levels += if partner.has_hem {
      band.levels_in_step(target, repeat)
    } else {
      [next_in_step(band.first, target, repeat)]
    }
  }

  // A motif leaves no choice but of its row.
  if pose.pin.y is some(y) { levels = band.levels_in_step(y, repeat) }
  levels.sort()
  levels.dedup()
  levels.filter(
    y => y <= band.last and partners.all(choices => {
      choices.any(partner => partner.band.has_level_in_step(y + partner.drop, repeat))
    })
  )
}

// Returns the poses of a hand in a pose's group that lie the same way round as it does.
fn Table.partners(self, pose: Pose, draft: Cut) -> List<Partner> {
  draft.filter_map(index => {
    other = @poses[index]
    if other.stencil.facing.is_turned != pose.stencil.facing.is_turned { return none }
    drop = (try other.tie).shift.y - (try pose.tie).shift.y
    Partner { drop, band: other.band, has_hem: other.stencil.hem_level is not none }
  })
}
