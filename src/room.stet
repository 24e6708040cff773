// Measures how much room there is for a box, such as a name or an arrow, among a piece's lines.
import ./geometry { Edge, Point }

// Returns the distance to the nearest line, in a picture that's squeezed from the sides until the
// box is square. `aspect` is the box's length divided by its height.
pub fn around(center: Point, lines: [Edge], aspect: F64) -> F64 {
  var radius = F64.infinity()
  for line in lines {
    radius = min(radius, squeezed_distance(center, line, aspect))
  }

  radius
}

fn squeezed_distance(point: Point, edge: Edge, aspect: F64) -> F64 {
  (x, y) = (F64(point.x - edge.from.x) / aspect, F64(point.y - edge.from.y))
  (run, rise) = (F64(edge.vector().x) / aspect, F64(edge.vector().y))
  if edge.from == edge.to { return x.hypot(y) }

  fraction = ((x * run + y * rise) / (run * run + rise * rise)).clamp(0.0, 1.0)
  (x - fraction * run).hypot(y - fraction * rise)
}
