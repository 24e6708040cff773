// Looks for the order and the facings that use the least cloth. It changes a plan a little at a
// time, and at first it also keeps changes that are slightly worse, to get out of dead ends.
import random { Rng }
import ./marker { Marker, Step }
import ./table { Table }

// These are fixed, so that the same job gives the same layout on any machine.
const searchers = 4
const rounds = 8

type Attempt { plan: List<Step>, marker: Marker }

// The latest attempt that was kept, and the shortest one so far.
type Searcher { rng: Rng, current: Attempt, best: Attempt }

// A few pieces have few arrangements, and many pieces take long to arrange. This comes to some
// seconds for a gown.
pub fn usual_tries(table: Table) -> Size {
  count = table.cuts.size
  min(100 * count * count, 300_000 / count)
}

// Tries about this many changes to the plan of laying the largest pieces first.
pub fn shortest_marker(table: Table, tries: Size, seed: u64) -> Marker {
  first = largest_first(table)
  var team = List.filled_by(searchers, index => {
    Searcher { rng: random.stream(seed, index), current: first, best: first }
  })

  tries_each = tries.ceil_div(searchers * rounds)
  for round in 0..rounds {
    // It starts at about 4% of the length, which did best on the examples, and ends at nothing.
    tolerance = first.marker.length * (rounds - 1 - round) / rounds / 25
    team.parallel_each((_, edit searcher) => {
      for _ in 0..tries_each { searcher.try_change(table, tolerance) }
    })

    // The searcher that's doing worst starts again from the best layout that any has found.
    team.sort_by(searcher => searcher.best.marker.length)
    team[searchers - 1].current = team[0].best
  }

  team[0].best.marker
}

fn largest_first(table: Table) -> Attempt {
  cuts = table.cuts.sorted_by(cut => -table.poses[cut[0]].stencil.area)
  plan = cuts.map(poses => Step { poses })
  var marker = Marker(table)
  for step in plan { marker.lay(table, step) }
  Attempt { plan, marker }
}

fn Searcher.try_change(edit self, table: Table, tolerance: Int) {
  var plan = copy @current.plan
  change(edit plan, edit @rng)
  kept =
    List.filled_by(plan.size, index => plan[index] == @current.plan[index]).find(false) else return
  worst_cost = @current.marker.cost(table) + @rng.below(tolerance + 1)

  // Each piece only adds to the cost, so a bad plan can be dropped partway.
  var marker = @current.marker.first_pieces(table, kept)
  for step in plan[kept..] {
    marker.lay(table, step)
    if marker.cost(table) > worst_cost { return }
  }

  @current = Attempt { plan, marker }
  if @current.marker.length < @best.marker.length { @best = @current }
}

fn change(edit plan: List<Step>, edit rng: Rng) {
  index = rng.below(plan.size)
  other = rng.below(plan.size)
  if rng.chance(0.5) {
    rng.shuffle(edit plan[index].poses)
    plan[index].takes_first_pose = rng.chance(0.7)
    plan[index].prefers_bottom = rng.chance(0.5)
    if rng.chance(0.5) { return }
  }

  if rng.chance(0.5) {
    plan.swap(index, other)
  } else {
    step = plan.remove(index)
    plan.insert(other, step)
  }
}
