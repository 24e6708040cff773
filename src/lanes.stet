// The stretches of cloth that are taken, lane by lane, and the search for room among them.
import ./job { Positive }
import ./profile { Span }

type Run { start: Int, end: Int }

// Each lane's runs are in order, and don't touch. The profile of a piece that's on the cloth can
// reach one lane past its edges, and further at a hem. So there are `spare` rows before lane 0.
pub type Lanes { rows: List<List<Run>>, spare: Int }

// A piece's allowance may reach past the edges by `overhang`.
pub fn Lanes.new(cloth_width: Positive, grid: Positive, overhang: Int = 0) -> Lanes {
  spare = overhang.ceil_div(grid) + 1
  Lanes { rows: List.filled(cloth_width / grid + 1 + 2 * spare, List<Run>()), spare }
}

// Marks a profile as taken, once it's been moved by these amounts. A flaw can reach further off
// the cloth than any piece, and that part of it is left out.
pub fn Lanes.occupy(edit self, spans: [Span], lane: Int, x: Int) {
  for span in spans {
    if edit @rows.get(span.lane + lane + @spare) is some(runs) {
      insert(edit runs, Run { start: span.start + x, end: span.end + x })
    }
  }
}

fn insert(edit runs: List<Run>, run: Run) {
  first = runs.partition_point(other => other.end < run.start)
  end = runs.partition_point(other => other.start <= run.end)
  if first == end { return runs.insert(first, run) }

  runs[first] = Run {
    start: min(run.start, runs[first].start),
    end: max(run.end, runs[end - 1].end),
  }

  runs.remove_range(first + 1, end)
}

// Slides a profile along the cloth in steps, and returns the first x up to `limit` at which it's
// clear. That's quickest if spans that are next to each other in the list lie far apart.
pub fn Lanes.slide(self, spans: [Span], lane: Int, from: Int, step: Positive, limit: Int) -> Int? {
  row = lane + @spare
  var x = from, index = 0, clear_count = 0
  while x <= limit {
    if clear_count == spans.size { return x }

    span = spans[index]
    push = push_needed(@rows[span.lane + row], span.start + x, span.end - span.start)
    if push == 0 {
      clear_count += 1
      index = if index + 1 == spans.size { 0 } else { index + 1 }
    } else {
      x += push.round_up(step)
      clear_count = 0
    }
  }

  none
}

// Returns how far a stretch has to move along a lane to reach a gap that holds it.
fn push_needed(runs: [Run], start: Int, length: Int) -> Int {
  var free = start
  for run in runs[runs.partition_point(other => other.end <= start)..] {
    if run.start >= free + length { break }
    free = run.end
  }

  free - start
}
