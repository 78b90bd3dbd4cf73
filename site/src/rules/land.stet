// The shape of the ground. It's a square grid of posts, each a whole number of feet above the sea,
// and each square of four posts is two flat triangles that meet from north-west to south-east.

// The feet from one post to the next.
pub const spacing = 50

// Between the posts, heights are counted in fiftieths of a foot, which makes them exact.
pub const parts_per_foot = spacing

pub const max_side = 1024

// The posts along each side of an island. The rules take land of any size, but the generator makes
// this one, and the painter can paint no other.
pub const island_side = 512

pub type Side = Int where 2 <= it <= max_side
pub type Coordinate = Int where 0 <= it <= max_side * spacing

// A place on the ground, in whole feet east and south of the north-west corner.
pub data Spot { x: Coordinate, y: Coordinate }

// A post is known by its position in `heights`, which runs row by row from the north.
pub data Land { side: Side, heights: List<u16> } where heights.size == side * side

pub fn Land.spot_of(self, post: Size) -> Spot {
  require post < @heights.size

  Spot { x: post % @side * spacing, y: post / @side * spacing }
}

// The six posts that share a triangle's edge with this one. Those that would be beyond the rim of
// the grid are out of range.
pub fn Land.neighbors(self, post: Size) -> [Int; 6] {
  column = u32.wrap(post) % u32(@side)  // In a browser, this is quicker than dividing Ints.
  has_west = column > 0
  has_east = column < @side - 1
  [
    if has_west { post - @side - 1 } else { -1 },
    post - @side,
    if has_west { post - 1 } else { -1 },
    if has_east { post + 1 } else { -1 },
    post + @side,
    if has_east { post + @side + 1 } else { -1 },
  ]
}

// Posts are neighbors just if they're one apart along a row, a column or the triangles' diagonal.
pub proof fn neighbors_share_an_edge(land: Land, post: Size, other: Size) {
  require post < land.heights.size and other < land.heights.size

  spec east = other % land.side - post % land.side
  spec south = other / land.side - post / land.side
  claim land.neighbors(post).has(other)
    == (-1 <= east <= 1 and -1 <= south <= 1 and east + south != 0)
}

// The height of the ground in parts of a foot. Beyond the grid there's only sea.
pub fn Land.exact_height(self, spot: Spot) -> u32 {
  if max(spot.x, spot.y) > (@side - 1) * spacing { return 0 }

  (column, row) = (min(spot.x / spacing, @side - 2), min(spot.y / spacing, @side - 2))
  (east, south) = (spot.x - column * spacing, spot.y - row * spacing)
  (less, more) = (min(east, south), max(east, south))
  first = row * @side + column
  middle = if east > south { first + 1 } else { first + @side }
  last = first + @side + 1
  u32(
    (spacing - more) * Int(@heights[first])
      + (more - less) * Int(@heights[middle])
      + less * Int(@heights[last])
  )
}

// The height of the ground in whole feet, rounded down.
pub fn Land.height(self, spot: Spot) -> Int { Int(@exact_height(spot)) / parts_per_foot }

pub proof fn ground_is_below_posts(land: Land, spot: Spot, limit: Int) {
  require every height in land.heights { height <= limit }
  claim land.height(spot) <= limit
}

pub proof fn ground_meets_posts(land: Land, post: Size) {
  require post < land.heights.size
  claim land.exact_height(land.spot_of(post)) == land.heights[post] * parts_per_foot
}
