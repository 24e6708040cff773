// Nests a job's pieces on its cloth.
import ./job { Cloth, Job, Positive }
import ./layout { Layout }
import ./marker { Marker, Table }
import ./millimeters
import ./placement { Facing }

// One shape to cut, and the ways that it may face.
type Cut { piece: Size, facings: List<Facing> }

pub fn nest(job: Job, grid: Positive) -> Layout {
  table = Table(job, grid)
  var marker = Marker(table)
  for cut in largest_first(job) { marker.lay(table, cut.piece, cut.facings) }

  length = marker.length.round_up(millimeters.one)
  Layout.check(job, marker.placements(table), length) catch fault {
    panic("the search broke a rule: {fault.name}")
  }
}

fn largest_first(job: Job) -> List<Cut> {
  var cuts = List<Cut>()
  for index, piece in job.pieces {
    for _ in 0..piece.count {
      if piece.is_pair {
        cuts.push(Cut { piece: index, facings: facings(job.cloth, [false]) })
        cuts.push(Cut { piece: index, facings: facings(job.cloth, [true]) })
      } else {
        mirrorings: List<Bool> = if job.cloth.is_reversible { [false, true] } else { [false] }
        cuts.push(Cut { piece: index, facings: facings(job.cloth, mirrorings) })
      }
    }
  }

  areas = job.pieces.map(piece => piece.shape.twice_signed_area().abs())
  cuts.sorted_by(cut => -areas[cut.piece])
}

fn facings(cloth: Cloth, mirrorings: [Bool]) -> List<Facing> {
  turns: List<Bool> = if cloth.is_two_way { [false, true] } else { [false] }
  mirrorings.flat_map(is_mirrored => turns.map(is_turned => Facing { is_turned, is_mirrored }))
}
