// The units that she reads her figures in. All the other rules go by whole feet.
import json { Json }
import ./range { peak_threshold }

const feet_in_a_mile = 5280.0

// A foot is exactly 0.3048 m.
const microns_in_a_foot = 304_800
const microns_in_a_metre = 1_000_000

pub table Units | label: Str | symbol: Str | distance_symbol: Str | distance_heading: Str {
  feet          | "Feet"     | "ft"        | "miles"              | "Miles"
  metres        | "Metres"   | "m"         | "km"                 | "Kilometres"
}

pub Units is Json

// A height in feet, to the nearest whole one of these units.
pub fn Units.whole(self, feet: Int) -> Int {
  claim if self == :feet { result == feet }
  claim if self == :metres { -5000 < 10_000 * result - 3048 * feet <= 5000 }

  if self == :feet { feet } else { nearest(feet, microns_in_a_metre) }
}

// How many steps of this many microns make so many feet. A half goes up.
fn nearest(feet: Int, step: Int) -> Int {
  require step > 0

  (feet * microns_in_a_foot + step / 2).floor_div(step)
}

pub fn Units.height(self, feet: Int) -> Text {
  claim if self == :feet { result == "{feet.with_commas()} ft" }
  claim if self == :metres { result == "{@whole(feet).with_commas()} m" }

  "{@whole(feet).with_commas()} {@symbol}"
}

// Whether two different heights would read the same, as they can in metres.
pub fn Units.confuses(self, one: Int, other: Int) -> Bool {
  claim if result { self == :metres }

  one != other and @whole(one) == @whole(other)
}

// In metres, to one decimal. figures.stet says when a height is written so.
pub fn with_decimal(feet: Int) -> Text {
  "{(tenths(feet) / 10).with_commas()}.{tenths(feet) % 10} m"
}

fn tenths(feet: Int) -> Int {
  claim -500 < 1000 * result - 3048 * feet <= 500

  nearest(feet, microns_in_a_metre / 10)
}

// In miles or kilometres, without the unit.
pub fn Units.distance(self, feet: F64) -> Text {
  far = match self {
    :feet => feet / feet_in_a_mile
    :metres => feet * F64(microns_in_a_foot) / F64(1000 * microns_in_a_metre)
  }

  far.to_fixed(1)
}

// Lower ground never reads higher, so no top's height reads as being outside its limits.
pub proof fn rounding_keeps_order(units: Units, lower: Int, higher: Int) {
  claim if lower <= higher { units.whole(lower) <= units.whole(higher) }
}

// One decimal is enough to tell any two heights apart.
pub proof fn tenths_differ(lower: Int, higher: Int) {
  claim if lower < higher { tenths(lower) < tenths(higher) }
}

// A peak's prominence reads as more than the stated threshold, and a shoulder's doesn't.
pub proof fn rounding_keeps_peaks(units: Units, prominence: Int) {
  claim (units.whole(prominence) > units.whole(peak_threshold)) == (prominence > peak_threshold)
}
