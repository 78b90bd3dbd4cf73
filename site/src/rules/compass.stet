// Points and bearings. A bearing is in degrees, clockwise from north.
import vectors { Vec2, vec2 }
import ./land { Spot, max_side, spacing }

// A place in feet, like a Spot, but with fractions, so that a walk is smooth.
pub type Point = Vec2<F64>

pub type Bearing = F64 where 0.0 <= it < 360.0

pub fn point_of(spot: Spot) -> Point { vec2(F64(spot.x), F64(spot.y)) }

pub fn nearest_spot(point: Point) -> Spot {
  Spot {
    x: point.x.round().to_int_clamped(0, max_side * spacing),
    y: point.y.round().to_int_clamped(0, max_side * spacing),
  }
}

// A step of one foot along a bearing.
pub fn direction(bearing: F64) -> Point {
  vec2(bearing.to_radians().sin(), -bearing.to_radians().cos())
}

pub fn bearing_to(from: Point, to: Spot) -> F64 {
  (F64(to.x) - from.x).atan2(from.y - F64(to.y)).to_degrees().floor_mod(360.0)
}

pub fn distance_to(from: Point, to: Spot) -> F64 { (point_of(to) - from).length() }

// The shorter turn from one bearing to another, which is negative if it's to the left.
pub fn turn_between(from: F64, to: F64) -> F64 { (to - from + 180.0).floor_mod(360.0) - 180.0 }

expect bearing_to(vec2(10.0, 10.0), Spot { x: 10, y: 0 }) == 0.0
expect bearing_to(vec2(10.0, 10.0), Spot { x: 0, y: 10 }) == 270.0
expect nearest_spot(vec2(10.0, 10.0) + direction(90.0) * 5.0) == Spot { x: 15, y: 10 }
expect turn_between(350.0, 10.0) == 20.0 and turn_between(10.0, 350.0) == -20.0

test "a spot's bearing leads to it, and needs no further turn" (from: Spot, to: Spot) {
  bearing = bearing_to(point_of(from), to)
  expect 0.0 <= bearing < 360.0 and turn_between(bearing, bearing) == 0.0
  expect nearest_spot(point_of(from) + direction(bearing) * distance_to(point_of(from), to)) == to
}
