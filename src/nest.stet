// Nests a job's pieces on its cloth.
import ./job { Job, Positive }
import ./layout { Layout }
import ./marker { Marker }
import ./millimeters
import ./table { Cut, Table }

pub fn nest(job: Job, grid: Positive) -> Layout {
  table = Table(job, grid)
  var marker = Marker(table)
  for cut in largest_first(table) { marker.lay(table, cut) }

  length = marker.length.round_up(millimeters.one)
  Layout.check(job, marker.placements(table), length) catch fault {
    panic("the search broke a rule: {fault.name}")
  }
}

fn largest_first(table: Table) -> List<Cut> {
  table.cuts.sorted_by(cut => -table.poses[cut[0]].stencil.area)
}
