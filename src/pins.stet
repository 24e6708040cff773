// Motifs pin pieces to places in the repeat, and a pinned piece pins all the others of its group.
import ./geometry { Point }
import ./job { Job }
import ./refusals { Refusal }
import ./repeats { no_miss }
import ./ties { Hand, Tie }

// Give or take whole repeats, this is where a piece's anchor lies. With none, a direction is free.
pub data Pin { x: Int? = none, y: Int? = none }

// Returns a pin for each hand that has a motif, or is matched with one that has.
pub fn pin_down(job: Job, job_ties: Map<Hand, Tie>) -> Map<Hand, Pin> {
  var pins = Map<Hand, Pin>()
  for motif in job.motifs {
    hand = (motif.point.piece, motif.point.is_right)
    spot = Pin { x: motif.along, y: motif.across }
    pin = spot.minus(ties.offset(job, motif.point))
    earlier = pins.get(hand) else Pin {}
    miss = repeats.miss(job.cloth, pin.gap_from(earlier))
    if miss != no_miss { fail Refusal.motif_misses(motif.point.name, miss) }

    both = Pin { x: pin.x else earlier.x, y: pin.y else earlier.y }
    pins[hand] = both
    tie = job_ties.get(hand) else continue
    for other, other_tie in job_ties {
      if other_tie.group == tie.group { pins[other] = both.minus(tie.shift.minus(other_tie.shift)) }
    }
  }

  pins
}

pub fn Pin.minus(self, way: Point) -> Pin {
  Pin { x: @x.map(x => x - way.x), y: @y.map(y => y - way.y) }
}

// There's no gap in a direction that either pin leaves free.
fn Pin.gap_from(self, other: Pin) -> Point {
  Point { x: difference(@x, other.x), y: difference(@y, other.y) }
}

fn difference(first: Int?, second: Int?) -> Int {
  (some(a), some(b)) = (first, second) else return 0
  a - b
}
