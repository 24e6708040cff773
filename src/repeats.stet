// Measures how far two spots of cloth are from the same place in its repeating design. The layout's
// check measures that for itself.
import ./geometry { Point }
import ./job { Cloth, ring_tolerance }

pub const no_miss = Point { x: 0, y: 0 }

// Returns how far a gap is from a whole number of repeats, along the cloth and across it. Nothing
// misses in a direction that has no repeat.
pub fn miss(cloth: Cloth, gap: Point) -> Point {
  Point { x: least_miss(gap.x, cloth.repeat_along), y: least_miss(gap.y, cloth.repeat_across) }
}

// Returns true if a match that closes a ring may miss by this much.
pub fn is_near_enough(miss: Point) -> Bool { max(miss.x, miss.y) <= ring_tolerance }

fn least_miss(gap: Int, repeat: Int?) -> Int {
  period = repeat else return 0
  min(gap.floor_mod(period), (-gap).floor_mod(period))
}
