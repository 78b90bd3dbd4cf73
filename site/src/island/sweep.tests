// Sweeps on generated islands, from places where two tops are nearly or exactly in line, or where a
// sight line only just clears the ground.
import ../rules/day { Day }
import ../rules/land { Spot }
import ../rules/level
import ../rules/notebook { Note }
import ../rules/sight_model { has_clear_line }
import ../rules/walker { Walker }
import ./island { Seed, generate }

test "a sweep notes just the tops in sight, however close together they look" {
  set_time_limit(3m)
  (seed, x, y) = each((138, 11_500, 19_000), (145, 9350, 17_900), (6, 17_850, 11_650))
  (range, here) = (Frozen.of(generate(seed).range), Spot { x, y })
  for (degrees, turns) in [(360.0, 1), (-360.0, 1), (1.0, 360), (-7.3, 50)] {
    var walker = Walker(Day(range, here), 0.0)
    walker.go(:sighting)
    for _ in 0..turns { walker.turn(degrees) }
    for id, top in range.tops {
      expect walker.day.notebook.notes.has(id) == has_clear_line(range.land, here, top.spot)
    }
  }
}

test "a top that's dead in line with another can be read by aiming at it" {
  set_time_limit(3m)
  (range, here) = (generate(6).range, Spot { x: 17_850, y: 11_650 })
  readings = [269.9, 270.1].map(bearing => level.read(range, here, bearing))
  expect readings.all(reading => reading?.top is not none)
  expect readings.count(reading => reading?.spot == Spot { x: 14_950, y: 11_650 }) == 1
}

// With no spot, she sweeps from the landing.
fn after_full_sweep(seed: Seed, from: Spot? = none) -> Day {
  island = generate(seed)
  var walker = Walker(Day(Frozen.of(island.range), from else island.start), island.bearing)
  walker.go(:sighting)
  walker.turn(360.0)
  walker.day
}

fn note_of(day: Day, spot: Spot) -> Note? {
  day.notebook.notes.get(day.range.top_at(spot) else panic("there's no top there"))
}

test "the level reads a sharp peak whose sight line only just clears the ground" {
  set_time_limit(3m)
  island = generate(139)
  peak = Spot { x: 13_800, y: 15_250 }
  expect island.start == Spot { x: 10_629, y: 22_512 } and island.range.land.height(peak) == 2736
  expect level.read(island.range, island.start, 23.6)
    == level.Reading { spot: peak, top: island.range.top_at(peak), verdict: :above }
}

test "a sweep notes that peak, but no top that's just behind a ridge or its own slope" {
  set_time_limit(3m)
  day = after_full_sweep(139)
  expect day.notebook.notes.size == 8
  expect note_of(day, Spot { x: 13_800, y: 15_250 }) is not none
  expect note_of(day, Spot { x: 6750, y: 14_300 }) is none
  expect note_of(day, Spot { x: 13_300, y: 15_200 }) is none
}

test "a sweep notes all ten tops that are in sight of a landing" {
  set_time_limit(3m)
  day = after_full_sweep(117)
  expect day.spot() == Spot { x: 10_705, y: 21_971 } and day.notebook.notes.size == 10
  expect note_of(day, Spot { x: 6900, y: 14_350 }) is not none
  expect note_of(day, Spot { x: 7800, y: 11_100 }) is not none
}

test "a sweep from a peak notes a summit that's only just in sight" {
  set_time_limit(3m)
  (seed, peak, summit, at_least) = each(
    (138, Spot { x: 11_500, y: 19_000 }, Spot { x: 13_300, y: 6850 }, 1441),
    (145, Spot { x: 9350, y: 17_900 }, Spot { x: 11_300, y: 12_050 }, 2350),
  )
  day = after_full_sweep(seed, from: peak)
  expect day.range.highest().spot == summit
  expect note_of(day, summit) is some(note) and note.at_least == at_least and note.at_most is none
}

test "a sweep doesn't note a summit that's just behind its own brow" {
  set_time_limit(3m)
  day = after_full_sweep(145)
  expect day.spot() == Spot { x: 13_207, y: 22_092 }
  expect note_of(day, Spot { x: 11_300, y: 12_050 }) is none
}
