// Nests a job's pieces on its cloth.
import ./job { Job, Positive }
import ./layout { Layout }
import ./millimeters
import ./search
import ./table { Table }

pub data Effort { grid: Positive, tries: Size? = none, seed: u64 = 1 }

pub fn nest(job: Job, effort: Effort) -> Layout {
  // The layout is for the whole job, so no piece, flaw, match or motif is dropped on the way.
  claim if succeeds { result.job == job }

  table = Table(job, effort.grid)
  marker = search.shortest_marker(table, effort.tries else search.usual_tries(table), effort.seed)
  length = marker.length.round_up(millimeters.one)
  Layout.check(job, marker.placements(table), length) catch fault {
    panic("the search broke a rule: {fault.name}")
  }
}
