// A slow model of sight, which tries a line against every edge of the ground that's near it.
import ./land { Land, Spot }

pub fn has_clear_line(land: Land, from: Spot, to: Spot) -> Bool {
  // It starts a post early, since a line along the south or east rim only meets the ends of edges.
  (north, west) = (max(min(from.y, to.y) / 50 - 1, 0), max(min(from.x, to.x) / 50 - 1, 0))
  for row in north..min(max(from.y, to.y) / 50 + 1, land.side) {
    for column in west..min(max(from.x, to.x) / 50 + 1, land.side) {
      for (east, south) in [(1, 0), (0, 1), (1, 1)] {
        if max(column + east, row + south) == land.side { continue }
        one = Spot { x: column * 50, y: row * 50 }
        other = Spot { x: (column + east) * 50, y: (row + south) * 50 }
        if passes_under(land, from, to, one, other) { return false }
      }
    }
  }

  true
}

// On the map, they meet `on_line / whole` of the way along the line, and `on_edge / whole` of the
// way along the edge.
fn passes_under(land: Land, from: Spot, to: Spot, one: Spot, other: Spot) -> Bool {
  sign = if cross(from, to, one, other) < 0 { -1 } else { 1 }
  whole = sign * cross(from, to, one, other)
  (on_line, on_edge) = (sign * cross(from, one, one, other), sign * cross(from, one, from, to))
  if not (0 < on_line < whole and 0 <= on_edge <= whole) { return false }

  (eye, target) = (Int(land.exact_height(from)) + 6 * 50, Int(land.exact_height(to)))
  50 * (land.height(one) * (whole - on_edge) + land.height(other) * on_edge)
    > eye * (whole - on_line) + target * on_line
}

// The cross product of the way from a to b and the way from c to d.
fn cross(a: Spot, b: Spot, c: Spot, d: Spot) -> Int {
  (b.x - a.x) * (d.y - c.y) - (b.y - a.y) * (d.x - c.x)
}
