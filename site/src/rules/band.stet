// How closely the level places a top's height from her cairns.
import ./compass { bearing_to, point_of, turn_between }
import ./land { Spot }
import ./range { Top }

// In feet, from one cairn, and from two whose sight lines cross well.
pub const wide_band = 50
pub const narrow_band = 10

// Whether the sight lines from two cairns meet at a top at 15° to 165°, seen from above.
pub fn cross_well(top: Spot, one: Spot, other: Spot) -> Bool {
  angle = turn_between(bearing_to(point_of(top), one), bearing_to(point_of(top), other)).abs()
  15.0 <= angle <= 165.0
}

// Two of these cairns cross well at the top.
pub spec fn has_crossing(top: Spot, cairns: [Spot]) -> Bool {
  any later in 0..cairns.size {
    any earlier in 0..later { cross_well(top, cairns[earlier], cairns[later]) }
  }
}

// The top could be this many feet high, for all that measuring it from these cairns can tell.
pub spec fn is_in_band(feet: Int, top: Top, cairns: [Spot]) -> Bool {
  cairns.is_empty()
    or (shares_band(feet, top.height, 50)
      and if has_crossing(top.spot, cairns) { shares_band(feet, top.height, 10) })
}

spec fn shares_band(feet: Int, height: Int, width: Int) -> Bool {
  0 <= feet - height / width * width < width
}
