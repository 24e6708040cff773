// A marker is the trade's word for a layout in the making. This one lays pieces one at a time, each
// as near the cut end as it will go.
import ./geometry { Point }
import ./job { Job, Positive }
import ./lanes { Lanes }
import ./placement { Facing, Placement }
import ./profile
import ./stencil { Stencil, scattered }

pub data TooWide { piece: Text, width: Int }

// What all the markers for a job have in common.
pub type Table {
  cloth_width: Positive,
  grid: Positive,
  bare_cloth: Lanes,        // Only the flaws are taken.
  stencils: List<Stencil>,  // Each piece has one for each of `all_facings`.
  levels: List<List<Int>>,  // For each piece, each y on the grid at which it's on the cloth.
}

const all_facings = [
  Facing {},
  Facing { is_turned: true },
  Facing { is_mirrored: true },
  Facing { is_turned: true, is_mirrored: true },
]

fn stencil_index(piece: Size, facing: Facing) -> Size {
  piece * 4 + Int(facing.is_turned) + 2 * Int(facing.is_mirrored)
}

pub fn Table.new(job: Job, grid: Positive) -> Table {
  var bare_cloth = Lanes.new(job.cloth.width, grid)
  for flaw in job.cloth.flaws { bare_cloth.occupy(profile.trace(flaw, grid), 0, 0) }

  var stencils = List<Stencil>(), levels = List<List<Int>>()
  for index, piece in job.pieces {
    for facing in all_facings { stencils.push(Stencil(job, index, facing, grid)) }

    width = stencils[stencil_index(index, Facing {})].width
    if width > job.cloth.width { fail TooWide { piece: piece.name, width } }
    count = (job.cloth.width - width) / grid + 1
    levels.push(scattered(List.filled_by(count, lane => lane * grid)))
  }

  Table { cloth_width: job.cloth.width, grid, bare_cloth, stencils, levels }
}

// A stencil, and where the top left corner of its box lies.
type Spot { stencil: Size, corner: Point }

pub type Marker { lanes: Lanes, spots: List<Spot> = [], pub readonly length: Int = 0 }

pub fn Marker.new(table: Table) -> Marker { Marker { lanes: table.bare_cloth } }

// Lays a piece in whichever of these facings gets nearest the cut end. The first wins a tie.
pub fn Marker.lay(edit self, table: Table, piece: Size, facings: [Facing]) {
  var best: Spot? = none
  for facing in facings {
    limit = if best is some(spot) { spot.corner.x - 1 } else { Int.max_value() }
    best = @nearest_spot(table, stencil_index(piece, facing), limit) else best
  }

  @occupy(table, best else panic("the cloth is clear past the last flaw and the last piece"))
}

// Finds the least x, up to a limit, at which a stencil is clear, and the least y for that x.
fn Marker.nearest_spot(self, table: Table, index: Size, limit: Int) -> Spot? {
  stencil = table.stencils[index]
  var best: Point? = none
  for y in table.levels[stencil.piece] {
    to_beat = if best is some(corner) { corner.x - Int(y > corner.y) } else { limit }
    x = @lanes.slide(stencil.spans, y / table.grid, 0, table.grid, to_beat) else continue
    best = Point { x, y }
  }

  Spot { stencil: index, corner: try best }
}

fn Marker.occupy(edit self, table: Table, spot: Spot) {
  stencil = table.stencils[spot.stencil]
  @lanes.occupy(stencil.spans, spot.corner.y / table.grid, spot.corner.x)
  @spots.push(spot)
  @length = max(@length, spot.corner.x + stencil.length)
}

pub fn Marker.placements(self, table: Table) -> List<Placement> {
  @spots.map(spot => table.stencils[spot.stencil].placed_at(spot.corner))
}
