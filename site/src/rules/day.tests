import vectors { vec2 }
import ./land { Land }
import ./notebook { Note }
import ./samples { along_ridge, island, ridge, surveyed }

// She starts at 100 feet. To her east are a shoulder of 500, a peak of 899 and the summit of 901.
fn morning() -> Day {
  Day(Frozen.of(surveyed(ridge([100, 500, 450, 899, 200, 900]))), along_ridge(0))
}

fn Day.walk_to(edit self, n: Int) { @walk(point_of(along_ridge(n)), 1000.0) }

test "a walk adds up its distance, its ascent and its time" {
  var day = morning()
  day.walk_to(3)
  expect day.height() == 899 and day.feet_climbed == 849
  expect day.feet_walked.is_near(150.0, 0.001)
  expect day.minutes.is_near(150.0 / 130.0 + 849.0 / 30.0 + 50.0 / 120.0, 0.001)
}

test "a walk goes as far in many short frames as in one long one" {
  var smooth = morning(), jerky = morning()
  goal = point_of(along_ridge(5))
  for _ in 0..1200 { smooth.walk(goal, 1.0 / 60.0) }
  jerky.walk(goal, 20.0)
  expect smooth.minutes.is_near(20.0, 0.01) and jerky.minutes.is_near(20.0, 0.01)
  expect smooth.position.x.is_near(jerky.position.x, 1.0)
}

test "only finishing on the highest peak wins" {
  place = each(0..6)
  var day = morning()
  day.walk_to(place)
  expect not day.is_won()
  day.finish()
  expect day.is_won() == (place == 5)
}

test "the sea stops her, and standing at its edge takes no time" {
  var day = morning()
  day.walk(vec2(-500.0, 50.0), 100.0)
  expect day.height() > 0 and day.minutes < 2.0
}

test "dark ends the day wherever she is" {
  var day = morning()
  for _ in 0..20 {
    day.walk_to(5)
    day.walk_to(0)
  }

  expect day.is_over and day.minutes == 480.0 and not day.is_won()
}

test "sightings and climbs go in the notebook" {
  var day = morning()
  day.walk_to(3)
  expect day.sight(90.0)?.verdict == :above
  expect day.notebook.notes.get(1)
    == Note { number: 2, at_least: 899, at_most: 899, is_climbed: true }
  expect day.notebook.notes.get(2) == Note { number: 3, at_least: 900 }
}

test "a cairn takes ten minutes, and a second on the same spot is refused" {
  var day = morning()
  day.build_cairn(0.0)
  expect day.cairn_refusal() == :already_built
  day.build_cairn(0.0)
  expect day.cairns.size == 1 and day.minutes == 10.0
}

test "only a peak with a cairn on it takes a name" {
  (place, has_cairn) = (each(1, 2, 3), each(false, true))
  var day = morning()
  day.walk_to(place)
  if has_cairn { day.build_cairn(0.0) }
  day.name_peak("Ben Test")
  expect day.cairns.any(cairn => cairn.name == "Ben Test") == (place == 3 and has_cairn)
}

test "a cairn that would run into the dark isn't begun" {
  var day = Day { ..morning(), minutes: 470.0 }
  expect day.cairn_refusal() == :too_late
  day.minutes = 469.9
  expect day.cairn_refusal() is none
}

test "a skyline above her rules out the peak that she's on, though no higher top is in sight" {
  var day = Day(Frozen.of(surveyed(ridge([50, 400, 10, 600, 650]))), along_ridge(0))
  day.walk_to(1)
  expect not day.notebook.rules_out(0)
  expect day.sight(90.0)?.top is none
  expect day.notebook.rules_out(0)
}

test "a top that she sets out from counts as climbed" {
  day = Day(Frozen.of(surveyed(ridge([500, 100, 900]))), along_ridge(0))
  expect day.notebook.notes.get(0)
    == Note { number: 1, at_least: 500, at_most: 500, is_climbed: true }
}

test "a top that she sets out from is ruled out at 300 feet of prominence, and not at 301" {
  (col, best_height) = each((200, 501), (199, 500))
  day = Day(Frozen.of(surveyed(ridge([500, u16(col), 900]))), along_ridge(0))
  expect day.notebook.rules_out(0) == (col == 200) and day.notebook.best_height == best_height
}

test "even a step that's too short for the clock's precision costs daylight" {
  var day = Day { ..morning(), minutes: 400.0 }
  goal = day.position + vec2(1e-14, 0.0)
  day.walk(goal, 1.0)
  expect day.position == goal and day.position != morning().position and day.minutes > 400.0
}

test "she can't stride over a narrow channel, at any frame rate" {
  frame = each(0.005, 0.02, 0.35, 100.0)
  var day = Day(Frozen.of(surveyed(ridge([20, 0, 20, 900]))), Spot { x: 53, y: 50 })
  for _ in 0..1000 { day.walk(point_of(along_ridge(2)), frame) }
  expect 90 <= day.spot().x < 100
}

test "she can't step over a channel that runs along the triangles' diagonal" {
  (frame, goal_y) = (each(0.005, 0.02, 0.35, 100.0), each(94.0, 95.0))
  range = surveyed(island([[0, 20, 900], [20, 0]]))
  var day = Day(Frozen.of(range), Spot { x: 95, y: 56 })
  for _ in 0..1000 { day.walk(vec2(56.0, goal_y), frame) }
  expect 0 < day.spot().x - day.spot().y <= 20
}

// The posts that are joined to this one by edges that have dry land at both ends.
fn landmass(land: Land, post: Size) -> Set<Size> {
  var found = Set.of([post]), waiting: List<Size> = [post]
  while waiting.pop() is some(here) {
    for next in land.neighbors(here) {
      if (land.heights.get(next) else 0) == 0 or found.has(next) { continue }
      found.add(next)
      waiting.push(next)
    }
  }

  found
}

type Feet = Int where -90 <= it <= 90

test "whichever way she walks among islets, she never leaves the one that she set out on" (
  is_land: [[Bool; 4]; 3],
  ways: [(Feet, Feet); 8],
) {
  rows = is_land.map(row => row.map(is_dry => u16(if is_dry { 20 } else { 0 })))
  range = Frozen.of(surveyed(island(rows + [[301]])))
  land = range.land
  for start, height in land.heights {
    if height == 0 { continue }
    home = landmass(land, start)
    heights = List.filled_by(36, post => if home.has(post) { land.heights[post] } else { 0 })
    home_alone = Land { side: 6, heights }
    for (east, south) in ways {
      var day = Day(range, land.spot_of(start))
      day.walk(day.position + vec2(F64(east), F64(south)), 100.0)
      expect home_alone.exact_height(day.spot()) > 0
    }
  }
}
