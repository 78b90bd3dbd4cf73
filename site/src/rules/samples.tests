// Small islands for the tests, whose answers can be worked out by hand.
import ./land { Land, Spot, island_side, spacing }
import ./range { Range }

// An island with these rows of heights, and a rim of sea round them.
pub fn island(rows: [List<u16>]) -> Land {
  side = max(rows.size, rows.map(row => row.size).max() else 0) + 2
  var heights = List.filled(side * side, u16(0))
  for y, row in rows {
    for x, height in row { heights[(y + 1) * side + x + 1] = height }
  }

  Land { side, heights }
}

// An island that's a single ridge from west to east.
pub fn ridge(heights: [u16]) -> Land { island([heights.list()]) }

// Where the nth height of a ridge stands.
pub fn along_ridge(n: Int) -> Spot { Spot { x: (n + 1) * spacing, y: spacing } }

// The survey adds a foot to the highest post.
pub fn surveyed(land: Land) -> Range { Range.survey(land) else panic("this land has no peak") }

// Pointed hills in a row, whose sides fall a foot in two. Each is given as its x and its height,
// and they all stand at y = 2000.
pub fn cones(hills: [(Int, Int)]) -> Land {
  side = island_side
  heights = List.filled_by(side * side, post => {
    (x, y) = (post % side * spacing, post / side * spacing)
    slopes = hills.map(((at, height)) => height - ((x - at).abs() + (y - 2000).abs()) / 2)
    u16(max(slopes.max() else 0, 0))
  })

  Land { side, heights }
}
