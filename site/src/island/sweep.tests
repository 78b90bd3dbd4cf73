// Sweeps on generated islands, from places where two tops are nearly or exactly in line.
import ../rules/day { Day }
import ../rules/land { Spot }
import ../rules/level
import ../rules/sight { can_see }
import ../rules/walker { Walker }
import ./island { generate }

test "a sweep notes just the tops in sight, however close together they look" {
  set_time_limit(3m)
  (seed, x, y) = each((138, 11_500, 19_000), (145, 9350, 17_900), (6, 17_850, 11_650))
  (range, here) = (Frozen.of(generate(seed).range), Spot { x, y })
  for (degrees, turns) in [(360.0, 1), (-360.0, 1), (1.0, 360), (-7.3, 50)] {
    var walker = Walker(Day(range, here), 0.0)
    walker.go(:sighting)
    for _ in 0..turns { walker.turn(degrees) }
    for id, top in range.tops {
      expect walker.day.notebook.notes.has(id) == can_see(range.land, here, top.spot)
    }
  }
}

test "a top that's dead in line with another can be read by aiming at it" {
  set_time_limit(3m)
  (range, here) = (generate(6).range, Spot { x: 17_850, y: 11_650 })
  readings = [269.9, 270.1].map(bearing => level.read(range, here, bearing))
  expect readings.all(reading => reading?.top is not none)
  expect readings.count(reading => reading?.spot == Spot { x: 14_950, y: 11_650 }) == 1
}
