// Adds up how far the walker has climbed.
import ./land { Land, Spot }
import ./sight { spot_along, step_count }

// Her place and her height are both rounded to a foot, so along a contour her height flickers. A
// turn from down to up, or back, only counts once it's more than this many feet.
const flicker = 2

pub type AscentMeter { counted_to: Int, is_rising: Bool = false }

pub fn AscentMeter.new(height: Int) -> AscentMeter { AscentMeter { counted_to: height } }

// The feet climbed from one spot to another. It goes foot by foot, since a stride may span a dip.
pub fn AscentMeter.measure(edit self, land: Land, from: Spot, to: Spot) -> Int {
  var climbed = 0
  for step in 1..step_count(from, to) { climbed += @reach(land.height(spot_along(from, to, step))) }

  climbed + @reach(land.height(to))
}

fn AscentMeter.reach(edit self, height: Int) -> Int {
  rise = height - @counted_to
  if (rise > 0) != @is_rising and rise.abs() <= flicker { return 0 }
  (@counted_to, @is_rising) = (height, rise > 0)
  max(rise, 0)
}

test "a dip of three feet counts in full, and one of two doesn't" {
  var meter = AscentMeter(100)
  expect [101, 100, 102, 103, 101, 104, 101, 104].map(height => meter.reach(height))
    == [0, 0, 0, 3, 0, 1, 0, 3]
}
