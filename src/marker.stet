// A marker is the trade's word for a layout in the making. This one lays pieces one at a time, each
// as near the cut end as it will go.
import ./bands { next_in_step }
import ./geometry { Point }
import ./job { Positive }
import ./lanes { Lanes }
import ./placement { Placement }
import ./table { Cut, Pose, Table }
import ./ties { Tie }

// One piece to lay, and how to choose among its places.
pub data Step {
  poses: Cut,  // The one that gets nearest the cut end is taken, and the first wins a tie.
  takes_first_pose: Bool = false,  // The first that its matches allow is taken, however it does.
  prefers_bottom: Bool = false,  // A tie goes to the place nearest the bottom edge, not the top.
}

// A pose, and where the top left corner of its stencil lies.
type Spot { pose: Size, corner: Point }

// Where a pose's matches and motifs let its corner go. With no levels, it may take any of its own.
type Track { from: Int, stride: Positive, levels: List<Int>? }

// What the first piece of a matched group has settled for the rest.
type Origin { point: Point, is_turned: Bool }

pub type Marker {
  lanes: Lanes,
  spots: List<Spot> = [],
  origins: Map<Size, Origin> = Map(),  // The keys are groups.
  floors: List<Int>,  // For each pose, an x below which it's been found to have no room.
  moment: i128 = 0,  // The sum of each piece's area times the x at which it ends.
  pub readonly length: Int = 0,
}

pub fn Marker.new(table: Table) -> Marker {
  Marker { lanes: table.bare_cloth, floors: List.filled(table.poses.size, 0) }
}

// Returns the marker as it was when it had this many pieces.
pub fn Marker.first_pieces(self, table: Table, count: Size) -> Marker {
  var earlier = Marker(table)
  for spot in @spots[..count] { earlier.occupy(table, spot) }
  earlier
}

// This is mostly the length. But most changes leave that alone, so it also rewards a marker whose
// cloth is used nearer the cut end, as that's the likelier to get shorter next.
pub fn Marker.cost(self, table: Table) -> Int { @length + Int(@moment / table.area) }

pub fn Marker.lay(edit self, table: Table, step: Step) {
  var best: Spot? = none
  for pose in step.poses {
    limit = if best is some(spot) { spot.corner.x - 1 } else { Int.max_value() }
    track = @track(table, pose) else continue
    found = @nearest_corner(table, table.poses[pose], track, step.prefers_bottom, limit)

    // The cloth only fills up, so the next copy of this piece needn't look further back.
    @floors[pose] = max(@floors[pose], found?.x else limit)
    best = Spot { pose, corner: found else continue }
    if step.takes_first_pose { break }
  }

  @occupy(table, best else panic("the cloth is clear past the last flaw and the last piece"))
}

// Finds the least x, up to a limit, at which a pose is clear, and the preferred y for that x.
fn Marker.nearest_corner(
  self,
  table: Table,
  pose: Pose,
  track: Track,
  prefers_bottom: Bool,
  limit: Int,
) -> Point? {
  var best: Point? = none
  for y in track.levels else pose.levels {
    to_beat = if best is some(corner) {
      corner.x - Int((y > corner.y) != prefers_bottom)
    } else {
      limit
    }

    spans = pose.stencil.spans_at(y, table.grid)
    x = @lanes.slide(spans, y.floor_div(table.grid), track.from, track.stride, to_beat)
      else continue
    best = Point { x, y }
  }

  best
}

// Returns none if the pose's group is lying the other way round, or leaves it no level.
fn Marker.track(self, table: Table, index: Size) -> Track? {
  pose = table.poses[index]
  floor = @floors[index]
  var track = Track { from: floor.round_up(table.grid), stride: table.grid, levels: none }
  if (pose.pin.x, table.cloth.repeat_along) is (some(x), some(repeat)) {
    track.from = next_in_step(floor, x, repeat)
    track.stride = repeat
  }

  tie = pose.tie else return track
  origin = @origins.get(tie.group) else return track
  if origin.is_turned != pose.stencil.facing.is_turned { return none }

  target = origin.point.plus(tie.shift)
  if table.cloth.repeat_along is some(repeat) {
    track.from = next_in_step(floor, target.x, repeat)
    track.stride = repeat
  }

  if table.cloth.repeat_across is some(repeat) {
    if not pose.band.has_level_in_step(target.y, repeat) { return none }
    track.levels = pose.band.levels_in_step(target.y, repeat)
  }

  track
}

fn Marker.occupy(edit self, table: Table, spot: Spot) {
  Pose { stencil, tie, .. } = table.poses[spot.pose]
  Point { x, y } = spot.corner
  @lanes.occupy(stencil.spans_at(y, table.grid), y.floor_div(table.grid), x)
  @spots.push(spot)
  @moment += i128(stencil.area) * (x + stencil.length)
  @length = max(@length, x + stencil.length)
  if tie is some(Tie { group, shift }) and not @origins.has(group) {
    @origins[group] = Origin {
      point: spot.corner.minus(shift),
      is_turned: stencil.facing.is_turned,
    }
  }
}

pub fn Marker.placements(self, table: Table) -> List<Placement> {
  @spots.map(spot => table.poses[spot.pose].stencil.placed_at(spot.corner))
}
