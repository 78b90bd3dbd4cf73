import ./land { Land }
import ./level { Verdict }
import ./range { Range }
import ./samples { along_ridge, cones, island, ridge, surveyed }
import ./sight_model { has_clear_line }

// She faces east, toward a hill of 600 feet that hides one of 901.
fn setting_out(y: Int = 2000) -> Walker {
  Walker(Day(Frozen.of(surveyed(cones([(1500, 600), (3800, 900)]))), Spot { x: 700, y }), 90.0)
}

fn Walker.until_halted(edit self, frame: F64 = 0.02) -> Halt? {
  while @gait != :standing {
    if @advance(frame, 0.0) is some(halt) { return halt }
  }

  none
}

test "passing near a top draws her onto it, at any frame rate, and she can walk off it again" {
  frame = each(0.001, 0.016, 0.25)
  var walker = setting_out(y: 2150)
  walker.go(:forward)
  expect walker.until_halted(frame: frame) == :on_top and walker.day.height() == 600
  expect walker.gait == :standing

  walker.go(:forward)
  expect walker.until_halted(frame: frame) == :on_top and walker.day.height() == 901
}

test "a walk to a top goes over another that's in the way, at any frame rate" {
  var walker = setting_out()
  walker.turn(100.0)
  walker.go(:passing_over_tops(Spot { x: 3800, y: 2000 }))
  expect walker.until_halted(frame: each(0.001, 0.016, 0.25)) == :on_top
  expect walker.day.height() == 901 and walker.bearing == 90.0

  // That's 3,100 feet along, 1,126 up and 425 down.
  expect walker.day.minutes.is_near(64.9, 0.5)
}

test "water halts a walk to a top" {
  var walker = Walker(Day(Frozen.of(surveyed(ridge([500, 0, 900]))), along_ridge(0)), 0.0)
  walker.go(:passing_over_tops(along_ridge(2)))
  expect walker.until_halted() == :at_the_sea and walker.day.spot().x < 100
}

test "she stops at the sea, and can walk away from it" {
  var walker = setting_out()
  walker.go(:backward)
  expect walker.until_halted() == :at_the_sea and 300 < walker.day.spot().x < 310
  walker.go(:forward)
  expect walker.until_halted() == :on_top
}

test "standing and turning take no daylight" {
  var walker = setting_out()
  expect walker.advance(2.0, -1.0) is none
  expect walker.bearing == 300.0 and walker.day.minutes == 0.0
}

test "the reading follows her aim, and goes when she walks to it" {
  var walker = setting_out()
  walker.go(:sighting)
  expect walker.reading?.top == 0
  walker.turn(30.0)
  expect walker.reading?.top is none

  walker.go(:stopping_at_tops(Spot { x: 700, y: 2100 }))
  expect walker.reading is none and walker.bearing == 180.0
  expect walker.until_halted() == :arrived and walker.day.height() == 150
}

test "she's to sight again when a walk to the skyline ends, there or at water, but after no other" {
  (gait, halt, is_prompted) = each(
    (Gait.stopping_at_tops(Spot { x: 700, y: 2100 }), Halt.arrived, true),
    (Gait.stopping_at_tops(Spot { x: 0, y: 2000 }), Halt.at_the_sea, true),
    (Gait.stopping_at_tops(Spot { x: 1500, y: 2000 }), Halt.on_top, false),
    (Gait.backward, Halt.at_the_sea, false),
  )
  var walker = setting_out()
  walker.go(gait)
  expect walker.until_halted() == halt
  _ = walker.advance(1.0, 1.0)
  expect walker.should_sight_again == is_prompted
  walker.go(each(Gait.sighting, Gait.forward))
  expect not walker.should_sight_again
}

test "a quick sweep notes the top that it passes" {
  var walker = setting_out()
  walker.turn(20.0)
  walker.go(:sighting)
  expect walker.day.notebook.notes.size == 0
  walker.turn(-40.0)
  expect walker.day.notebook.notes.keys() == [0]
}

test "a sweep notes both of two tops in line, but none that's hidden or that it hasn't passed" {
  range = surveyed(ridge([300, 0, 0, 0, 0, 200, 0, 900, 0, 400]))
  var walker = Walker(Day(Frozen.of(range), Spot { x: 90, y: 50 }), 80.0)
  walker.go(:sighting)
  walker.turn(5.0)
  expect walker.day.notebook.notes.size == 0
  walker.turn(10.0)
  expect walker.day.notebook.notes.keys().sorted() == [1, 2]
}

test "turning with the level lowered notes nothing" {
  var walker = setting_out()
  walker.turn(360.0)
  expect walker.day.notebook.notes.size == 0
}

// From a top of 500 feet, the summit is behind its own brow. That hill looks under two degrees
// wide, and a lower top stands in front of it.
fn behind_a_low_top() -> Walker {
  var heights = List.filled(83, u16(0))
  for (n, height) in [(0, 500), (40, 400), (80, 899), (81, 900)] { heights[n] = u16(height) }
  Walker(Day(Frozen.of(surveyed(ridge(heights))), along_ridge(0)), 0.5)
}

test "a low top in front of the only higher hill doesn't stop a sweep from showing that hill" {
  var walker = behind_a_low_top(), shown = Set<(Size?, Verdict)>()
  walker.go(:sighting)
  for _ in 0..360 {
    walker.turn(1.0)
    if walker.reading is some(reading) { shown.add((reading.top, reading.verdict)) }
  }

  expect shown.has((none, :above)) and shown.has((1, :below))
  expect walker.day.notebook.rules_out(0) and walker.day.notebook.notes.keys() == [0, 1]
}

type Place = Int where 0 <= it <= 250
type Tenths = Int where 50 <= it <= 4000

test "on any land, a full sweep notes the tops in sight, and tells if any is higher" (
  rows: [[u8; 4]; 4],
  x: Place,
  y: Place,
  step: Tenths,
  is_clockwise: Bool,
) {
  land = island(rows.map(row => row.map(height => 300 + u16(height))) + [[301]])
  (range, here) = (Frozen.of(surveyed(land)), Spot { x, y })
  var walker = Walker(Day(range, here), 17.0)
  walker.go(:sighting)
  for _ in 0..=3600 / step {
    walker.turn(F64(if is_clockwise { step } else { -step }) / 10.0)
  }

  notebook = walker.day.notebook
  for id, top in range.tops {
    expect notebook.notes.has(id) == has_clear_line(range.land, here, top.spot)
  }

  height = range.land.height(here)
  expect (notebook.best_height > height) == (range.highest().height > height)
}

type Act = turn(i8) | forward | backward | sight | cairn

// One pointed hill, which is too wide for her to reach its shore in a dozen acts.
fn true_height(at: Point) -> F64 {
  5000.0 - ((at.x - 4000.0).abs() + (at.y - 4000.0).abs()) / 2.0
}

fn wide_hill() -> Range {
  heights = List.filled_by(160 * 160, post => {
    u16(true_height(point_of(Spot { x: post % 160 * 50, y: post / 160 * 50 })).to_int_clamped())
  })

  surveyed(Land { side: 160, heights })
}

// Each act is followed by thirty frames of play. Her pace goes by the ten feet ahead of her, which
// are rounded and may span a crest, so the clock is only near to the rule in README.md.
test "her totals agree with how far she has gone along, up and down" (acts: [Act; 12]) {
  set_time_limit(3m)
  var walker = Walker(Day(Frozen.of(wide_hill()), Spot { x: 3800, y: 3950 }), 90.0)
  var along = 0.0, up = 0.0, down = 0.0
  for act in acts {
    match act {
      :turn(degrees) => walker.turn(F64(degrees))
      :forward => walker.go(:forward)
      :backward => walker.go(:backward)
      :sight => walker.go(:sighting)
      :cairn => walker.build_cairn()
    }

    for _ in 0..30 {
      was = walker.day.position
      _ = walker.advance(0.05, 0.0)
      rise = true_height(walker.day.position) - true_height(was)
      along += (walker.day.position - was).length()
      if rise > 0.0 { up += rise } else { down -= rise }
    }
  }

  day = walker.day
  walking = along / 130.0 + up / 30.0 + down / 120.0
  expect (day.minutes - 10.0 * F64(day.cairns.size)).is_near(walking, 0.5 + 0.02 * walking)
  expect day.feet_walked.is_near(along, 0.001)
  expect F64(day.feet_climbed).is_near(up, 10.0)
}

test "walking along a contour climbs nothing" {
  var walker = setting_out()
  walker.turn(-45.0)
  walker.go(:forward)
  for _ in 0..100 { _ = walker.advance(0.02, 0.0) }
  expect walker.day.feet_walked > 300.0 and walker.day.feet_climbed == 0
}
