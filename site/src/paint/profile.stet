// Finds the ground behind each pixel of a column, by going out along the column's bearing. Ground
// that rises above all that has been passed gets the pixels up to its own edge.
import shading { Vec2, floor }
import ../rules/land { spacing }
import ./camera { Camera }
import ./texture { side, wrapped }

// The sea is painted out to this many feet, which can't be told from the horizon.
const edge_of_the_world: F32 = 5_000_000.0

// A ridge that covers this share of the pixel in `row`, which is the one above its last whole one.
pub data Edge { row: Size, cover: F32 }

// One of these serves for every column of a picture in turn.
pub type Profile {
  distances: List<F32>,
  altitudes: List<F32>,

  // The rows above `skyline` are sky, and the others have their ground in these two lists.
  pub readonly skyline: Size = 0,
  pub readonly row_distances: List<F32>,
  pub readonly row_altitudes: List<F32>,
  pub readonly edges: List<Edge> = [],
}

pub fn Profile.new(camera: Camera, rows: Size) -> Profile {
  distances = sample_distances(camera)
  Profile {
    altitudes: List.filled(distances.size, F32(0)),
    distances,
    row_distances: List.filled(rows, F32(0)),
    row_altitudes: List.filled(rows, F32(0)),
  }
}

// The ground is sampled closely nearby and coarsely far off, and only where there may be land.
fn sample_distances(camera: Camera) -> List<F32> {
  radius = F64(side * spacing) / 2.0
  from_middle = camera.position.map(part => part - radius).length()
  var distances: List<F32> = [0.01], distance = max(from_middle - radius, 2.0)
  while distance < from_middle + radius {
    distances.push(F32(distance))
    distance += min(2.0 + distance * 0.02, 50.0)
  }

  distances + [edge_of_the_world]
}

pub fn Profile.trace(edit self, heights: [F32], sea_level: F32, camera: Camera, ahead: Vec2) {
  sample_altitudes(heights, camera.position.to_f32(), ahead, @distances, edit @altitudes)
  for edit altitude in @altitudes {
    altitude = if altitude < sea_level { sea_level } else { altitude }
  }

  (eye, horizon, per_row) = (F32(camera.altitude), F32(camera.horizon()), F32(1.0 / camera.focal))
  @edges.clear()
  var row = @row_distances.size, steepest = -F32.infinity(), last_seen = 0
  for i in 1..@distances.size {
    if @altitudes[i] - eye <= steepest * @distances[i] { continue }
    if last_seen < i - 1 { add_edge(edit @edges, row, horizon - steepest / per_row) }
    (steepest, last_seen) = ((@altitudes[i] - eye) / @distances[i], i)
    (run, rise) = (@distances[i] - @distances[i - 1], @altitudes[i] - @altitudes[i - 1])
    while row > 0 and (horizon - F32(row - 1)) * per_row <= steepest {
      row -= 1
      slope = (horizon - F32(row)) * per_row
      share = (eye + slope * @distances[i - 1] - @altitudes[i - 1]) / (rise - slope * run)
      @row_distances[row] = @distances[i - 1] + run * share
      @row_altitudes[row] = @altitudes[i - 1] + rise * share
    }
  }

  add_edge(edit @edges, row, horizon - steepest / per_row)
  @skyline = row
}

fn add_edge(edit edges: List<Edge>, first_whole_row: Size, y: F32) {
  if first_whole_row == 0 { return }
  if edges.last()?.row == first_whole_row - 1 { edges.pop() }
  edges.push(Edge { row: first_whole_row - 1, cover: F32(first_whole_row) - y })
}

simd fn sample_altitudes(
  heights: [F32],
  from: Vec2,
  ahead: Vec2,
  distances: [F32],
  edit altitudes: [F32],
) {
  require heights.size == side * side and altitudes.size == distances.size

  for i in 0..distances.size {
    altitudes[i] = altitude_at(heights, from + ahead * distances[i])
  }
}

// The same triangles as `Land.height`, in a form that can run in vectors.
inline fn altitude_at(heights: [F32], place: Vec2) -> F32 {
  require heights.size == side * side

  at = place * (1.0 / F32(spacing))
  (east, south) = (at.x - floor(at.x), at.y - floor(at.y))
  (less, more) = if east > south { (south, east) } else { (east, south) }
  first = wrapped(floor(at.y)) * side + wrapped(floor(at.x))
  middle = (first + if east > south { 1 } else { side }) % (side * side)
  last = (first + side + 1) % (side * side)
  altitude = (1.0 - more) * heights[first] + (more - less) * heights[middle] + less * heights[last]
  if 0.0 <= at.x < F32(side - 1) and 0.0 <= at.y < F32(side - 1) { altitude } else { 0.0 }
}
