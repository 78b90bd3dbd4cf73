// Generated islands can be won with nothing but the level.
import ../rules/compass { direction, distance_to, point_of }
import ../rules/day { Day }
import ../rules/land { Spot }
import ../rules/level { Reading }
import ../rules/range { Range }
import ./island { Island, generate }

// What the level shows to be above her, in a sweep with a reading at each degree.
fn sweep(range: Range, from: Spot) -> List<Reading> {
  readings = List.filled_by(360, bearing => level.read(range, from, F64(bearing)))
  readings.filter_map(reading => reading).filter(reading => reading.verdict == :above)
}

// She walks straight to the top above her that looks highest, until there's none. If water
// stops her, she tries the next best.
fn play(island: Island) -> Day {
  var day = Day(Frozen.of(island.range), island.start), tried = Set<Spot>()
  while not day.is_over {
    higher = sweep(island.range, day.spot()).filter(reading => not tried.has(reading.spot))
    next =
      higher.max_by(reading => (reading.top is not none, slope_to(day, reading.spot))) else break
    day.walk(point_of(next.spot), 1000.0)
    if day.spot() == next.spot { tried.clear() } else { tried.add(next.spot) }
  }

  day.finish()
  day
}

fn slope_to(day: Day, spot: Spot) -> F64 {
  F64(day.range.land.height(spot) - day.height()) / distance_to(day.position, spot)
}

test "from every top but the summit, a sweep of the level finds something higher" {
  set_time_limit(3m)
  range = generate(each(1..=3)).range
  for id, top in range.tops {
    expect sweep(range, top.spot).is_empty() == (id == range.summit)
  }
}

test "heading for whatever looks highest reaches the summit before dark" {
  set_time_limit(3m)
  expect play(generate(each(1..=6))).is_won()
}

test "walking straight ahead from the start doesn't lead into the sea" {
  set_time_limit(3m)
  island = generate(each(108, 111, 162))
  var day = Day(Frozen.of(island.range), island.start)
  day.walk(day.position + direction(island.bearing) * 2000.0, 1000.0)
  expect day.feet_walked.is_near(2000.0, 0.1)
}
