import ./samples { along_ridge, ridge, surveyed }

const east = 90.0
const west = 270.0

test "the level tells a foot's difference either way" {
  (other, verdict) = each((501, Verdict.above), (500, Verdict.level), (499, Verdict.below))
  range = surveyed(ridge([900, 700, 500, 0, u16(other)]))
  expect read(range, along_ridge(2), east) == Reading { spot: along_ridge(4), top: 1, verdict }
}

test "a hidden top isn't reported until she has climbed the one in its way" {
  range = surveyed(ridge([100, 0, 600, 0, 700]))
  expect read(range, along_ridge(0), east)?.top == 1
  expect read(range, along_ridge(2), east)?.top == 2
  expect read(range, along_ridge(2), west)?.top == 0
}

test "a top behind its own brow gives a reading of the brow" {
  range = surveyed(ridge([10, 300, 400, 450]))
  reading = read(range, along_ridge(0), east) else panic("there's a hill to the east")
  expect reading.top is none and reading.verdict == :above
  expect 90 <= reading.spot.x <= 100
}

test "the level settles on a top only if it's aimed within two degrees" {
  range = surveyed(ridge([500, 0, 0, 0, 700]))
  expect read(range, along_ridge(0), east + each(-1.9, 1.9))?.top == 1
  expect read(range, along_ridge(0), east + each(-2.1, 2.1))?.top is none
}

test "open sea gives no reading" {
  expect read(surveyed(ridge([500])), Spot { x: 99, y: 50 }, east) is none
}

test "each of two tops that are dead in line can be read, from its own side" {
  range = surveyed(ridge([300, 0, 0, 0, 0, 200, 0, 900]))
  expect [-1.0, -0.01, 0.0, 1.0].map(miss => read(range, along_ridge(0), east + miss)?.top)
    == [1, 1, 2, 2]
}
