// A marker is the trade's word for a layout in the making. This one lays pieces one at a time, each
// as near the cut end as it will go.
import ./geometry { Point }
import ./job { Positive }
import ./lanes { Lanes }
import ./placement { Placement }
import ./table { Pose, Table }
import ./ties { Tie }

// A pose, and where the top left corner of its stencil lies.
type Spot { pose: Size, corner: Point }

// What the first piece of a matched group has settled for the rest.
type Origin { point: Point, is_turned: Bool }

pub type Marker {
  lanes: Lanes,
  spots: List<Spot> = [],
  origins: Map<Size, Origin> = Map(),  // The keys are groups.
  pub readonly length: Int = 0,
}

pub fn Marker.new(table: Table) -> Marker { Marker { lanes: table.bare_cloth } }

// Lays a piece in whichever of these poses gets nearest the cut end. The first wins a tie.
pub fn Marker.lay(edit self, table: Table, poses: [Size]) {
  var best: Spot? = none
  for pose in poses {
    limit = if best is some(spot) { spot.corner.x - 1 } else { Int.max_value() }
    corner = @nearest_corner(table, table.poses[pose], limit) else continue
    best = Spot { pose, corner }
  }

  @occupy(table, best else panic("the cloth is clear past the last flaw and the last piece"))
}

// Finds the nearest place for a pose that its matches allow, up to a limit on x.
fn Marker.nearest_corner(self, table: Table, pose: Pose, limit: Int) -> Point? {
  var from = 0, step = table.grid
  if pose.tie is some(tie) and @origins.get(tie.group) is some(origin) {
    if origin.is_turned != pose.stencil.facing.is_turned { return none }

    target = origin.point.plus(tie.shift)
    if table.cloth.repeat_along is some(repeat) {
      (from, step) = (target.x.floor_mod(repeat), repeat)
    }

    if table.cloth.repeat_across is some(repeat) {
      var levels = List<Int>()
      for y in target.y.floor_mod(repeat)..=table.last_level(pose) by repeat { levels.push(y) }
      return @slide_at_levels(table, pose, levels, from, step, limit)
    }
  }

  @slide_at_levels(table, pose, pose.levels, from, step, limit)
}

// Finds the least x at which a pose is clear, and the least y for that x.
fn Marker.slide_at_levels(
  self,
  table: Table,
  pose: Pose,
  levels: [Int],
  from: Int,
  step: Positive,
  limit: Int,
) -> Point? {
  var best: Point? = none
  for y in levels {
    to_beat = if best is some(corner) { corner.x - Int(y > corner.y) } else { limit }
    spans = pose.stencil.spans_at(y, table.grid)
    x = @lanes.slide(spans, y / table.grid, from, step, to_beat) else continue
    best = Point { x, y }
  }

  best
}

fn Marker.occupy(edit self, table: Table, spot: Spot) {
  Pose { stencil, tie, .. } = table.poses[spot.pose]
  Point { x, y } = spot.corner
  @lanes.occupy(stencil.spans_at(y, table.grid), y / table.grid, x)
  @spots.push(spot)
  @length = max(@length, x + stencil.length)
  if tie is some(Tie { group, shift }) and not @origins.has(group) {
    @origins[group] = Origin {
      point: spot.corner.minus(shift),
      is_turned: stencil.facing.is_turned,
    }
  }
}

pub fn Marker.placements(self, table: Table) -> List<Placement> {
  @spots.map(spot => table.poses[spot.pose].stencil.placed_at(spot.corner))
}
