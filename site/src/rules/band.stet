// How closely the level places a top's height from her cairns.
import ./compass { bearing_to, point_of, turn_between }
import ./land { Spot }

// In feet, from one cairn, and from two whose sight lines cross well.
pub const wide_band = 50
pub const narrow_band = 10

// Whether the sight lines from two cairns meet at a top at 15° to 165°, seen from above.
pub fn cross_well(top: Spot, one: Spot, other: Spot) -> Bool {
  angle = turn_between(bearing_to(point_of(top), one), bearing_to(point_of(top), other)).abs()
  15.0 <= angle <= 165.0
}
