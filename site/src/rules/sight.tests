import ./samples { along_ridge, island, ridge }
import ./sight_model { has_clear_line }

test "a top that just touches the sight line hides nothing, and one more foot does" {
  // Her eyes are at 100 feet, so halfway to a top of 300 the line is at 200.
  expect can_see(ridge([94, 0, 200, 0, 300]), along_ridge(0), along_ridge(4))
  expect not can_see(ridge([94, 0, 201, 0, 300]), along_ridge(0), along_ridge(4))
}

test "a sharp crest between whole feet hides a top only if it's above the sight line" {
  // It crosses at x = y = 83⅓, a third of the way from her eyes at 100 feet to a top of 400.
  crest = each(200, 201)
  land = island([[u16(crest), 0, 400], [94, u16(crest)]])
  expect can_see(land, Spot { x: 50, y: 100 }, Spot { x: 150, y: 50 }) == (crest == 200)
}

test "looking toward a hidden top shows the slope that's in its way" {
  // The slope rises 5 feet a foot from x = 100, and the line 1 foot a foot from 150 there.
  expect ground_toward(ridge([94, 0, 250, 0, 300]), along_ridge(0), along_ridge(4))
    == Spot { x: 138, y: 50 }
}

test "the brow of her own hill hides the ground below it" {
  expect not can_see(ridge([500, 499, 100]), along_ridge(0), along_ridge(2))
  expect can_see(ridge([500, 499, 100]), along_ridge(1), along_ridge(2))
}

test "each step of a sight line is within half a foot of it" (from: Spot, to: Spot, step: u16) {
  if not 0 < step < step_count(from, to) { return }
  share = F64(step) / F64(step_count(from, to))
  spot = spot_along(from, to, step)
  expect F64(spot.x - from.x).is_near(F64(to.x - from.x) * share, 0.5001)
  expect F64(spot.y - from.y).is_near(F64(to.y - from.y) * share, 0.5001)
}

// This reaches beyond a grid of five posts, whose rim is then a cliff.
type Feet = Int where 0 <= it <= 220

test "on any land, she sees just what has a clear line, and only such ground is shown instead" (
  heights: [u16; 25],
  ends: [Feet; 4],
) {
  land = Land { side: 5, heights: heights.list() }
  from = Spot { x: ends[0], y: ends[1] }
  for to in List.filled_by(25, post => land.spot_of(post)) + [Spot { x: ends[2], y: ends[3] }] {
    expect can_see(land, from, to) == has_clear_line(land, from, to)
    expect has_clear_line(land, from, ground_toward(land, from, to))
  }
}

test "a post on the grid's south or east rim hides what's behind it along that rim" {
  (post, from) = each((23, Spot { x: 0, y: 200 }), (19, Spot { x: 200, y: 0 }))
  land = Land { side: 5, heights: List.filled_by(25, n => u16(if n == post { 2 } else { 0 })) }

  // Her sight line is a foot and a half up as it passes that post.
  corner = Spot { x: 200, y: 200 }
  expect not can_see(land, from, corner) and not has_clear_line(land, from, corner)
}
