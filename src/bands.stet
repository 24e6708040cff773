// Works out where across the cloth a piece may lie, between the edges and the borders.
import ./job { Job, Positive }
import ./stencil { Stencil }

// The least and the greatest y of a stencil's corner.
pub data Band { first: Int, last: Int } where first <= last

// Returns the bands that keep a stencil out of every border but its hem's. There's at most one,
// unless the piece is such a sliver that its hem faces both edges.
pub fn bands_for(job: Job, stencil: Stencil) -> List<Band> {
  first = job.cloth.top_border else 0
  last = job.cloth.width - (job.cloth.bottom_border else 0) - stencil.width
  if job.pieces[stencil.piece].hem is none {
    return if first <= last { [Band { first, last }] } else { [] }
  }

  var found = List<Band>()
  if level_on_top(job, stencil) is some(y) and y <= last { found.push(Band { first: y, last: y }) }
  if level_on_bottom(job, stencil) is some(y) and y >= first {
    found.push(Band { first: y, last: y })
  }

  found
}

pub fn has_hem_toward_scallops(job: Job, stencil: Stencil) -> Bool {
  level_on_top(job, stencil) is not none or level_on_bottom(job, stencil) is not none
}

// Returns the y that puts a stencil's hem on the top edge, if that's scalloped and the hem faces
// it.
fn level_on_top(job: Job, stencil: Stencil) -> Int? {
  hem = try stencil.hem_level
  faces_top = hem == job.pieces[stencil.piece].shape.margin
  if faces_top and job.cloth.top_border is not none { -hem } else { none }
}

fn level_on_bottom(job: Job, stencil: Stencil) -> Int? {
  hem = try stencil.hem_level
  faces_bottom = hem == stencil.width - job.pieces[stencil.piece].shape.margin
  if faces_bottom and job.cloth.bottom_border is not none { job.cloth.width - hem } else { none }
}

// Returns the first place from `start` on that's a whole number of steps from the target.
pub fn next_in_step(start: Int, target: Int, step: Positive) -> Int {
  claim start <= result < start + step and (result - target) % step == 0

  start + (target - start).floor_mod(step)
}

pub fn Band.has_level_in_step(self, target: Int, step: Positive) -> Bool {
  next_in_step(@first, target, step) <= @last
}

pub fn Band.levels_in_step(self, target: Int, step: Positive) -> List<Int> {
  top = next_in_step(@first, target, step)
  List.filled_by((@last - top).floor_div(step) + 1, row => top + row * step)
}

test "a band's levels are those that trying each in turn finds" (first: i8, size: u8, target: i8) {
  band = Band { first, last: Int(first) + size }
  step = each(1, 7, 300)
  expected =
    List.filled_by(Int(size) + 1, y => band.first + y).filter(y => (y - target) % step == 0)
  expect band.levels_in_step(target, step) == expected
  expect band.has_level_in_step(target, step) == not expected.is_empty()
}
