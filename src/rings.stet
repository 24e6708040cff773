// Tells the layout's check which matches close a ring, since only those may miss. The search works
// that out for itself, in `ties`.
import ./job { Job, Match, SeamPoint }

// Each single piece, and each hand of a pair, has a number of its own.
spec fn hand_of(point: SeamPoint) -> Int {
  2 * point.piece + if point.is_right { 1 } else { 0 }
}

// Two hands are the same, or a chain of these matches leads from one to the other.
spec fn are_linked(matches: [Match], a: Int, b: Int) -> Bool {
  last = matches.last() else return a == b
  above = matches[..matches.size - 1]
  (first, second) = (hand_of(last.first), hand_of(last.second))
  are_linked(above, a, b)
    or (are_linked(above, a, first) and are_linked(above, second, b))
    or (are_linked(above, a, second) and are_linked(above, first, b))
}

pub spec fn closes_ring(matches: [Match], index: Int) -> Bool {
  require 0 <= index < matches.size

  are_linked(matches[..index], hand_of(matches[index].first), hand_of(matches[index].second))
}

// Returns, for each of the job's matches, whether it closes a ring.
pub fn closers(job: Job) -> List<Bool> {
  claim result.size == job.matches.size
  claim every index, closes in result { closes == closes_ring(job.matches, index) }

  var groups = List.filled_by(2 * job.pieces.size, hand => Int(hand)), found = List<Bool>()
  for index, seam in job.matches {
    invariant groups.size == 2 * job.pieces.size and found.size == index
    invariant every a in 0..groups.size {
      every b in 0..groups.size {
        (groups[a] == groups[b]) == are_linked(job.matches[..index], a, b)
      }
    }

    first = groups[2 * seam.first.piece + Int(seam.first.is_right)]
    second = groups[2 * seam.second.piece + Int(seam.second.is_right)]
    found.push(first == second)
    groups = groups.map(group => if group == second { first } else { group })
  }

  found
}
