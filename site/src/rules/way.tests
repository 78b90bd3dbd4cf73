import ./compass { direction }
import ./samples { along_ridge, ridge, surveyed }

// She's on a level ridge at 200 feet, and has measured a top of 841 that's 13,000 feet to her east.
fn far_from_a_top() -> Day {
  var heights = List.filled(262, u16(200))
  heights[261] = 840
  var day = Day(Frozen.of(surveyed(ridge(heights))), along_ridge(1))
  day.build_cairn(0.0)
  day.sweep(:whole_circle)
  day
}

test "13,000 feet along and 600 up to the lower limit take two hours, which is too long after 14:30" {
  (minutes, is_too_far) = each((359.0, false), (359.9, false), (360.1, true), (361.0, true))
  var day = far_from_a_top()

  // She passes the time by walking east and back.
  (home, quarter) = (day.position, (minutes - day.minutes) / 4.0)
  for _ in 0..2 {
    day.walk(home + direction(90.0) * 130.0 * quarter, 1000.0)
    day.walk(home, 1000.0)
  }

  expect day.minutes.is_near(minutes, 0.001)
  expect Way.to(day, 0) == :away(Leg { bearing: 90.0, feet: 13_000.0, minutes: 120, is_too_far })
}

test "there's a way to a top that she has climbed, but none to one that's only sighted or unseen" {
  var day = Day(Frozen.of(surveyed(ridge([500, 100, 900, 100, 400]))), along_ridge(0))
  day.sweep(:whole_circle)
  expect day.notebook.notes.keys() == [0, 1]
  expect [0, 1, 2].map(id => Way.to(day, id)) == [some(Way.here), none, none]

  // Going down adds nothing to the least time.
  day.walk(point_of(along_ridge(2)), 1000.0)
  expect Way.to(day, 0) == :away(Leg { bearing: 270.0, feet: 100.0, minutes: 0, is_too_far: false })
}

test "it's the sum that's rounded down, and a whole minute isn't lost" (along: u16, up: u16) {
  expect least_time(F64(along), up) == (3 * Int(along) + 13 * Int(up)) / 390
  expect least_time(13.0 * F64(along), 3 * Int(up)) == (Int(along) + up) / 10
}

expect least_time(129.0, 29) == 1 and least_time(129.0, 0) == 0
