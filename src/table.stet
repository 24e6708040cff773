// The cutting table: all that's worked out once for a job, before any piece is laid.
import ./bands { Band, next_in_step }
import ./job { Cloth, Job, Piece, Positive }
import ./lanes { Lanes }
import ./pins { Pin }
import ./placement { Facing }
import ./profile
import ./stencil { Stencil, scattered }
import ./ties { Hand, Tie }

pub data TooWide { piece: Text, width: Int }

// The piece would fit across the cloth, but only by entering a border that its hem isn't on.
pub data InBorder { piece: Text, width: Int }

// However this hand may be turned or mirrored, its hem faces an edge that isn't scalloped.
pub data HemFacesAway { hand: Text }

// This piece's arrow is to point to the cut end, and the cloth isn't two-way.
pub data ArrowAgainstNap { piece: Text }

// This piece's arrow is to point to the cut end, and a motif in its group points it to the bolt.
pub data ArrowAgainstMotif { piece: Text }

// Matches have these two pieces point the same way, and their `arrow` lines don't.
pub data ArrowsOpposed { to_bolt: Text, to_cut_end: Text }

// The matches that this piece is tied into leave one of the pieces over an edge of the cloth.
pub data MatchedOffCloth { piece: Text }

// With a border or a motif, the matches between these pieces leave one of them out of its place.
pub data MatchedOutOfPlace { pieces: List<Text> }

// Nowhere that this piece may lie has its motif at the right place across the cloth.
pub data MotifOutOfReach { piece: Text }

// One way to lay a piece that the cloth permits. If a match or a motif rules it out, it's in no
// cut.
pub data Pose {
  stencil: Stencil,
  band: Band,
  tie: Tie?,               // Here the shift leads to the stencil's corner, and allows for a turn.
  pin: Pin,                // This is about the stencil's corner too.
  levels: List<Int> = [],  // Each y to try, unless the pose's group has settled that.
}

// One shape to cut, as the positions of its poses.
pub type Cut = List<Size> where it.size > 0

// A pose that's matched with another, and so lies `drop` below that, give or take whole repeats.
type Partner { drop: Int, band: Band, has_hem: Bool }

pub data Table {
  cloth: Cloth,
  grid: Positive,
  bare_cloth: Lanes,  // Only the flaws are taken.
  poses: List<Pose>,
  cuts: List<Cut>,
  area: i128 = 0,  // The area of all the cuts together.
}

pub fn Table.new(job: Job, grid: Positive) -> Table {
  overhang = job.pieces.map(piece => piece.overhang()).max() else 0
  var bare_cloth = Lanes(job.cloth.width, grid, overhang)
  for flaw in job.cloth.flaws { bare_cloth.occupy(profile.trace(flaw, grid), 0, 0) }

  var table = Table { cloth: job.cloth, grid, bare_cloth, poses: [], cuts: [] }
  job_ties = ties.tie_up(job)
  job_pins = pins.pin_down(job, job_ties)
  var hands = List<Cut>()
  for index, piece in job.pieces {
    sides: List<Hand> = if piece.is_pair {
      [(index, false), (index, true)]
    } else {
      [(index, false)]
    }

    for side in sides {
      hands.push(table.add_poses(job, side, job_ties.get(side), job_pins.get(side)))
    }
  }

  for hand in hands {
    group = hands.filter(other => table.are_tied(hand, other))
    for pose in hand {
      table.poses[pose].levels = scattered(table.levels_for(table.poses[pose], group))
    }

    cut = Cut.of(hand.filter(pose => not table.poses[pose].levels.is_empty())) else {
      name = job.pieces[table.poses[hand[0]].stencil.piece].name
      if group.size <= 1 { fail MotifOutOfReach { piece: name } }

      members = group.map(other => job.pieces[table.poses[other[0]].stencil.piece])
      check_arrows_agree(members)
      if not job.cloth.has_border() and job.motifs.is_empty() {
        fail MatchedOffCloth { piece: name }
      }

      var pieces = members.map(member => member.name)
      pieces.dedup()
      fail MatchedOutOfPlace { pieces }
    }

    stencil = table.poses[cut[0]].stencil
    count = job.pieces[stencil.piece].count
    table.area += i128(stencil.area) * count
    table.cuts.grow_by(count, cut)
  }

  table
}

// Adds each way that a hand could lie if it were alone on the cloth.
fn Table.add_poses(edit self, job: Job, hand: Hand, tie: Tie?, pin: Pin?) -> Cut {
  (index, is_right) = hand
  piece = job.pieces[index]
  may_turn_over = @cloth.is_reversible
    and not piece.is_pair
    and tie is none
    and pin is none
    and ties.holds_turned_over(job, index)
  mirrorings: List<Bool> = if may_turn_over { [false, true] } else { [is_right] }
  turns = turns_for(@cloth, piece, pin)
  stencils = mirrorings.flat_map(is_mirrored => {
    turns.map(is_turned => Stencil(job, index, Facing { is_turned, is_mirrored }, @grid))
  })

  width = stencils[0].width - piece.overhang()
  if width > @cloth.width { fail TooWide { piece: piece.name, width } }
  if piece.hem is not none
      and not stencils.any(stencil => bands.has_hem_toward_scallops(job, stencil)) {
    side = if not piece.is_pair { "" } else if is_right { " right" } else { " left" }
    fail HemFacesAway { hand: piece.name + side }
  }

  var cut = List<Size>()
  for stencil in stencils {
    for band in bands.bands_for(job, stencil) {
      cut.push(@poses.size)
      @poses.push(Pose {
        stencil,
        band,
        tie: tie.map(to_anchor => tie_to_corner(to_anchor, stencil)),
        pin: (pin else Pin {}).minus(stencil.anchor),
      })
    }
  }

  Cut.of(cut) else fail InBorder { piece: piece.name, width }
}

// Returns whether a hand is turned, for each way that its arrow may point.
fn turns_for(cloth: Cloth, piece: Piece, pin: Pin?) -> List<Bool> {
  match piece.arrow {
    none => if cloth.is_two_way and pin is none { [false, true] } else { [false] }
    some(:bolt) => [false]
    some(:cut_end) => {
      if not cloth.is_two_way { fail ArrowAgainstNap { piece: piece.name } }
      if pin is not none { fail ArrowAgainstMotif { piece: piece.name } }
      [true]
    }
  }
}

fn check_arrows_agree(group: [Piece]) {
  to_bolt = group.first_where(piece => piece.arrow == :bolt) else return
  to_cut_end = group.first_where(piece => piece.arrow == :cut_end) else return
  fail ArrowsOpposed { to_bolt: to_bolt.name, to_cut_end: to_cut_end.name }
}

fn Table.are_tied(self, hand: Cut, other: Cut) -> Bool {
  @poses[hand[0]].tie is some(tie) and @poses[other[0]].tie?.group == tie.group
}

fn tie_to_corner(tie: Tie, stencil: Stencil) -> Tie {
  shift = Facing { is_turned: stencil.facing.is_turned }.apply(tie.shift)
  Tie { ..tie, shift: shift.minus(stencil.anchor) }
}

// The first piece of a group has to leave the others a place on the cloth. Such levels may all be
// off the grid. But if there are any, one of them has some piece of the group at the top of its
// band.
fn Table.levels_for(self, pose: Pose, group: [Cut]) -> List<Int> {
  band = pose.band
  var levels = [band.first] + band.levels_in_step(0, @grid)
  levels.dedup()

  partners = group.map(hand => @partners(pose, hand))
  if partners.any(choices => choices.is_empty()) { return [] }
  repeat = @cloth.repeat_across else return levels

  for partner in partners.flat_map(choices => choices) {
    // A hem is never on the grid but by chance, so each level that suits it has to be listed.
    target = partner.band.first - partner.drop
    levels += if partner.has_hem {
      band.levels_in_step(target, repeat)
    } else {
      [next_in_step(band.first, target, repeat)]
    }
  }

  // A motif leaves no choice but of its row.
  if pose.pin.y is some(y) { levels = band.levels_in_step(y, repeat) }
  levels.sort()
  levels.dedup()
  levels.filter(
    y => y <= band.last and partners.all(choices => {
      choices.any(partner => partner.band.has_level_in_step(y + partner.drop, repeat))
    })
  )
}

// Returns the poses of a hand in a pose's group that lie the same way round as it does.
fn Table.partners(self, pose: Pose, hand: Cut) -> List<Partner> {
  hand.filter_map(index => {
    other = @poses[index]
    if other.stencil.facing.is_turned != pose.stencil.facing.is_turned { return none }
    drop = (try other.tie).shift.y - (try pose.tie).shift.y
    Partner { drop, band: other.band, has_hem: other.stencil.hem_level is not none }
  })
}
