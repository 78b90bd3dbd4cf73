import ./samples { island }

test "the ground slopes evenly over each triangle" {
  land = island([[100, 200], [400, 1000]])
  expect land.height(Spot { x: 75, y: 50 }) == 150
  expect land.height(Spot { x: 50, y: 75 }) == 250
  expect land.height(Spot { x: 75, y: 75 }) == 550
  expect land.height(Spot { x: 90, y: 60 }) == 340
  expect land.height(Spot { x: 60, y: 90 }) == 460
}

test "the ground passes through every post" (rows: [[u16; 3]; 3]) {
  land = island(rows.map(row => row.list()))
  for post, height in land.heights { expect land.height(land.spot_of(post)) == height }
}

expect island([[100]]).height(Spot { x: 5000, y: 50 }) == 0
