// The bearings that a turn passes over. They're only ever compared, so where one turn ends and the
// next begins, rounding can't leave a gap.
import ./compass { Bearing }

// Both ends are on the arc.
pub type Arc = whole_circle | clockwise(from: Bearing, to: Bearing)

// A turn of so many degrees, negative to the left, that took her from one bearing to another.
pub fn Arc.of_turn(start: Bearing, degrees: F64, end: Bearing) -> Arc {
  if degrees.abs() >= 360.0 { return :whole_circle }
  if degrees > 0.0 { :clockwise(start, end) } else { :clockwise(end, start) }
}

pub fn Arc.passes(self, bearing: F64) -> Bool {
  :clockwise(from, to) = self else return true
  is_missed = if from <= to { bearing < from or to < bearing } else { to < bearing < from }
  not is_missed
}

test "a turn passes its ends and what's between them, even across north" {
  (start, degrees, end, passed) = each(
    (10.0, 170.0, 180.0, [10.0, 90.0, 180.0]),
    (180.0, -170.0, 10.0, [10.0, 90.0, 180.0]),
    (350.0, 20.0, 10.0, [0.0, 10.0, 350.0]),
    (10.0, -20.0, 350.0, [0.0, 10.0, 350.0]),
  )
  arc = Arc.of_turn(start, degrees, end)
  expect [0.0, 10.0, 90.0, 180.0, 270.0, 350.0].filter(bearing => arc.passes(bearing)) == passed
}

expect Arc.of_turn(10.0, -365.0, 5.0).passes(180.0)
expect not Arc.of_turn(10.0, 359.0, 9.0).passes(9.5)
