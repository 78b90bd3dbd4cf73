// What she learns by standing on a top of a generated island, without ever raising the level.
import ../rules/compass { point_of }
import ../rules/day { Day }
import ../rules/land { Spot }
import ./island { generate }

test "standing on a shoulder rules it out, and standing on a peak doesn't" {
  set_time_limit(3m)
  (seed, goal, height, is_shoulder, best_height) = each(
    (117, Spot { x: 11_550, y: 13_900 }, 2424, true, 2425),
    (138, Spot { x: 11_500, y: 19_000 }, 1440, false, 1440),
  )
  island = generate(seed)
  var day = Day(Frozen.of(island.range), island.start)
  day.walk(point_of(goal), 1000.0)
  id = day.top_here() else panic("she can walk straight to that top")
  note = day.notebook.notes[id]
  expect note.is_climbed and note.at_least == height and note.at_most == height
  expect day.notebook.rules_out(id) == is_shoulder
  expect day.notebook.best_height == best_height
}
