// The ground at any place, even between whole feet, for claims to speak of. The page never runs it.
import ./land { Land, Spot, spacing }

// A place that's `x / scale` feet east and `y / scale` feet south of the north-west corner.
pub spec data Place { x: Int, y: Int, scale: Int }

pub spec fn place_of(spot: Spot) -> Place { Place { x: spot.x, y: spot.y, scale: 1 } }

// Half of the square whose north-west post is in this column and row.
pub data Triangle { column: u16, row: u16, is_north_east: Bool }

// How much its north-west, middle and south-east corners each count toward a place.
spec fn Triangle.weights(self, place: Place) -> (Int, Int, Int) {
  width = spacing * place.scale
  (east, south) = (place.x - @column * width, place.y - @row * width)
  if @is_north_east {
    (width - east, east - south, south)
  } else {
    (width - south, south - east, east)
  }
}

pub spec fn Triangle.is_on(self, land: Land) -> Bool { max(@column, @row) < land.side - 1 }

// The place is inside it, or on an edge.
pub spec fn Triangle.covers(self, place: Place) -> Bool {
  (first, middle, last) = @weights(place)
  first >= 0 and middle >= 0 and last >= 0
}

// Its height at a place, in parts of a foot, multiplied by the place's scale.
pub spec fn Triangle.height(self, land: Land, place: Place) -> Int {
  require @is_on(land)

  (first, middle, last) = @weights(place)
  post = @row * land.side + @column
  first * land.heights[post]
    + middle * land.heights[if @is_north_east { post + 1 } else { post + land.side }]
    + last * land.heights[post + land.side + 1]
}

// It's the same ground that she walks on.
pub proof fn ground_is_on_triangle(land: Land, triangle: Triangle, spot: Spot) {
  require triangle.is_on(land) and triangle.covers(place_of(spot))
  claim land.exact_height(spot) == triangle.height(land, place_of(spot))
}

// There's no gap between the triangles for a sight line to slip through.
pub proof fn triangles_cover_the_grid(land: Land, place: Place) {
  spec width = spacing * place.scale

  require width > 0
    and min(place.x, place.y) >= 0
    and max(place.x, place.y) <= (land.side - 1) * width

  claim any triangle: Triangle { triangle.is_on(land) and triangle.covers(place) }

  (column, row) = (min(place.x / width, land.side - 2), min(place.y / width, land.side - 2))
  is_north_east = place.x - column * width > place.y - row * width
  triangle = Triangle { column: u16(column), row: u16(row), is_north_east }
  prove triangle.is_on(land) and triangle.covers(place)
}
