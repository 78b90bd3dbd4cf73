// A day of measuring on island 7. Tops are called by their true heights.
import ../rules/day { Day }
import ../rules/land { Spot }
import ../rules/sight { can_see }
import ../rules/units { Units }
import ../rules/walker { Walker }
import ../rules/way { Way }
import ../words
import ./island { generate }

fn top_of(day: Day, height: Int) -> Size {
  day.range.tops.find_where(top => top.height == height) else panic("no top is that high")
}

fn limits(day: Day, height: Int) -> (Int, Int?) {
  note = day.notebook.notes[top_of(day, height)]
  (note.at_least, note.at_most)
}

// The compass point, the miles and the least minutes.
fn way_to(day: Day, height: Int) -> Text? {
  :away(leg) = try Way.to(day, top_of(day, height)) else return "here"
  "{words.compass_point(leg.bearing)} {Units.feet.distance(leg.feet)} {leg.minutes}"
}

fn in_the_running(day: Day) -> List<Int> {
  ids = day.notebook.notes.keys().filter(id => not day.notebook.rules_out(id))
  ids.map(id => day.range.tops[id].height).sorted()
}

fn sweep(edit walker: Walker) {
  walker.go(:sighting)
  walker.turn(360.0)
}

fn walk_to(edit walker: Walker, height: Int) {
  walker.go(:passing_over_tops(walker.day.range.tops[top_of(walker.day, height)].spot))
  while walker.is_walking() { _ = walker.advance(1.0 / 60.0, 0.0) }
}

test "three cairns pick out the summit of island 7, and give the way to its rivals" {
  set_time_limit(3m)
  island = generate(7)
  var walker = Walker(Day(Frozen.of(island.range), island.start), island.bearing)
  expect island.start == Spot { x: 8194, y: 21_260 } and walker.day.height() == 400
  sweep(edit walker)
  walker.build_cairn()
  expect walker.day.notebook.notes.size == 1 and limits(walker.day, 2589) == (401, none)
  expect way_to(walker.day, 2589) is none

  sweep(edit walker)
  expect walker.day.minutes == 10.0 and walker.day.notebook.best_height == 2550
  expect limits(walker.day, 2589) == (2550, some(2599)) and way_to(walker.day, 2589) == "NE 2.0 151"

  walk_to(edit walker, 2589)
  expect walker.day.spot() == Spot { x: 17_350, y: 16_250 } and way_to(walker.day, 2589) == "here"
  expect walker.day.minutes.is_near(210.0, 15.0)
  sweep(edit walker)
  expect in_the_running(walker.day) == [2642, 2662, 2671, 2681, 2716]
  for height in in_the_running(walker.day) { expect limits(walker.day, height) == (2590, none) }

  walker.build_cairn()
  sweep(edit walker)
  expect in_the_running(walker.day) == [2716]
  expect limits(walker.day, 2716) == (2700, some(2749)) and way_to(walker.day, 2716) == "N 0.6 28"
  for height in [2681, 2671, 2662] { expect limits(walker.day, height) == (2650, some(2699)) }
  expect limits(walker.day, 2642) == (2600, some(2649))

  walk_to(edit walker, 2447)
  expect walker.day.spot() == Spot { x: 14_500, y: 15_000 }
  walker.build_cairn()
  sweep(edit walker)
  expect limits(walker.day, 2716) == (2710, some(2719))
  expect limits(walker.day, 2671) == (2670, some(2679))
  expect limits(walker.day, 2662) == (2650, some(2699))
  notebook = copy walker.day.notebook
  sweep(edit walker)
  expect walker.day.notebook == notebook

  hidden = Spot { x: 12_300, y: 6350 }
  expect not can_see(island.range.land, walker.day.spot(), hidden)
  expect limits(walker.day, 2681) == (2650, some(2699)) and way_to(walker.day, 2681) == "N 1.7 75"
  walk_to(edit walker, 2681)
  expect walker.day.spot() == hidden and not walker.day.is_over
}
