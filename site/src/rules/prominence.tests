import ./samples { island, ridge }

fn along_first_row(land: Land, count: Size) -> List<Int> {
  List.filled_by(count, n => prominence(land, land.side + 1 + n))
}

test "prominence is the drop to the best col, which needn't be on the way to the highest" {
  land = ridge([900, 200, 700, 500, 600, 550, 800])
  expect along_first_row(land, 7) == [900, 0, 200, 0, 50, 0, 600]
}

test "a twin of the same height isn't anything taller" {
  expect along_first_row(ridge([500, 450, 500, 100, 501]), 5) == [400, 0, 400, 0, 501]
}

test "the best walk may go the long way round" {
  land = island([[500, 10, 900], [480, 10, 470], [460, 450, 465]])
  expect along_first_row(land, 1) == [50]
}

// Works out how high a walk to each post can stay, by improving on them all until nothing changes.
fn slow_prominence(land: Land, from: Size) -> Int {
  var best = List.filled(land.heights.size, u16(0))
  best[from] = land.heights[from]
  for _ in land.heights {
    for y in 1..land.side - 1 {
      for x in 1..land.side - 1 {
        for (dx, dy) in [(1, 0), (-1, 0), (0, 1), (0, -1), (1, 1), (-1, -1)] {
          here = y * land.side + x
          best[here] = max(best[here], min(land.heights[here], best[(y + dy) * land.side + x + dx]))
        }
      }
    }
  }

  var col: u16 = 0
  for post, height in land.heights {
    if height > land.heights[from] { col = max(col, best[post]) }
  }

  land.heights[from] - col
}

test "prominence matches a slow model" (rows: [[u8; 4]; 4]) {
  land = island(rows.map(row => row.map(height => u16(height))))
  for post in 0..land.heights.size { expect prominence(land, post) == slow_prominence(land, post) }
}

test "no walk leaves one edge of the grid and comes back at the other" {
  land = Land { side: 3, heights: [0, 0, 500, 900, 0, 0, 0, 0, 0] }
  expect prominence(land, 2) == 500
}
