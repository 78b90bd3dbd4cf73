// Generated islands can be won with nothing but the level.
import ../rules/compass { bearing_to, direction, distance_to, point_of }
import ../rules/day { Day }
import ../rules/land { Spot }
import ../rules/level { Reading }
import ../rules/range { Range }
import ../rules/walker { Walker }
import ./island { Island, generate }

// What the level shows to be above her, in a sweep with a reading at each degree.
fn sweep(range: Range, from: Spot) -> List<Reading> {
  readings = List.filled_by(360, bearing => level.read(range, from, F64(bearing)))
  readings.filter_map(reading => reading).filter(reading => reading.verdict == :above)
}

// She walks straight to the top above her that looks highest, until there's none. If water
// stops her, she tries the next best.
fn play(island: Island) -> Day {
  var day = Day(Frozen.of(island.range), island.start), tried = Set<Spot>()
  while not day.is_over {
    higher = sweep(island.range, day.spot()).filter(reading => not tried.has(reading.spot))
    next =
      higher.max_by(reading => (reading.top is not none, slope_to(day, reading.spot))) else break
    day.walk(point_of(next.spot), 1000.0)
    if day.spot() == next.spot { tried.clear() } else { tried.add(next.spot) }
  }

  day.finish()
  day
}

fn slope_to(day: Day, spot: Spot) -> F64 {
  F64(day.range.land.height(spot) - day.height()) / distance_to(day.position, spot)
}

test "from every top but the summit, a sweep of the level finds something higher" {
  set_time_limit(3m)
  range = generate(each(1..=3)).range
  for id, top in range.tops {
    expect sweep(range, top.spot).is_empty() == (id == range.summit)
  }
}

test "a walker who sweeps from a top is shown higher ground and rules it out, except on the summit" {
  set_time_limit(3m)
  range = Frozen.of(generate(149).range)
  for id, top in range.tops {
    var walker = Walker(Day(range, top.spot), 0.0), has_seen_higher = false
    walker.go(:sighting)

    // A held key takes ten seconds to bring her round.
    for _ in 0..300 {
      _ = walker.advance(1.0 / 30.0, 1.0)
      if walker.reading?.verdict == :above {
        has_seen_higher = true
        break
      }
    }

    expect has_seen_higher == (id != range.summit)
    expect walker.day.notebook.rules_out(id) == (id != range.summit)
  }
}

test "aimed straight at the summit, even a hidden one, the level doesn't stray to lower ground" {
  set_time_limit(3m)
  (seed, x, y, is_hidden) =
    each((43, 14_800, 15_950, true), (149, 12_650, 16_500, true), (149, 9100, 11_400, false))
  (range, here) = (generate(seed).range, Spot { x, y })
  aim = bearing_to(point_of(here), range.highest().spot)
  var walker = Walker(Day(Frozen.of(range), here), aim)
  walker.go(:sighting)
  expect walker.reading?.verdict == :above
  expect walker.reading?.top == if is_hidden { none } else { some(range.summit) }
}

test "heading for whatever looks highest reaches the summit before dark" {
  set_time_limit(3m)
  expect play(generate(each(1..=6))).is_won()
}

test "walking straight ahead from the start doesn't lead into the sea" {
  set_time_limit(3m)
  island = generate(each(108, 111, 162))
  var day = Day(Frozen.of(island.range), island.start)
  day.walk(day.position + direction(island.bearing) * 2000.0, 1000.0)
  expect day.feet_walked.is_near(2000.0, 0.1)
}
