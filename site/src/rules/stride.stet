// How fast the walker goes, after Naismith's rule: so long for distance, and more for ascent.
import ./compass { Point, nearest_spot }
import ./land { Land, Spot, parts_per_foot }
import ./sight { spot_along, step_count }
import ./triangle { Place, Triangle, ground_is_on_triangle, place_of }

pub const level_feet_a_minute = 130.0
pub const ascent_feet_a_minute = 30.0
const descent_feet_a_minute = 120.0

// A stride is short enough that the slope hardly changes under it.
const longest_stride = 10.0

// No stride takes less time than this, so none is lost when the clock is rounded.
pub const least_minutes = 0.000_001

pub data Stride { to: Point, minutes: F64 } where minutes >= least_minutes

// Each foot of the way is above the sea, and no water runs between one foot and the next.
pub spec fn is_dry(land: Land, from: Spot, to: Spot) -> Bool {
  land.exact_height(to) > 0 and every step in 0..step_count(from, to) {
    is_dry_step(land, spot_along(from, to, step), spot_along(from, to, step + 1))
  }
}

// A step to the north-east or south-west passes between two other spots, and one must be dry.
spec fn is_dry_step(land: Land, from: Spot, to: Spot) -> Bool {
  land.exact_height(to) > 0
    and if to.x + to.y == from.x + from.y {
      land.exact_height(Spot { x: from.x, y: to.y }) > 0
        or land.exact_height(Spot { x: to.x, y: from.y }) > 0
    }
}

// That's enough. A step can only cross an edge of the ground at its middle, which is above the sea.
pub proof fn dry_step_misses_water(land: Land, from: Spot, to: Spot, triangle: Triangle) {
  spec middle = Place { x: from.x + to.x, y: from.y + to.y, scale: 2 }

  require step_count(from, to) == 1 and land.exact_height(from) > 0 and is_dry_step(land, from, to)
  require triangle.is_on(land) and triangle.covers(middle)

  claim triangle.height(land, middle) > 0

  (one, other) = (Spot { x: from.x, y: to.y }, Spot { x: to.x, y: from.y })
  if triangle.covers(place_of(from)) { ground_is_on_triangle(land, triangle, from) }
  if triangle.covers(place_of(to)) { ground_is_on_triangle(land, triangle, to) }
  if triangle.covers(place_of(one)) { ground_is_on_triangle(land, triangle, one) }
  if triangle.covers(place_of(other)) { ground_is_on_triangle(land, triangle, other) }
}

// One stride toward a goal, which takes no more than `minutes`. It's none if she's there already,
// or if it would take her into the sea or over it.
pub fn stride(land: Land, from: Point, goal: Point, minutes: F64) -> Stride? {
  claim if result is some(taken) { is_dry(land, nearest_spot(from), nearest_spot(taken.to)) }

  // No slope makes her faster than 130 feet a minute, give or take some rounding.
  claim if result is some(taken) { (taken.to - from).length() <= 130.001 * taken.minutes }

  ahead = try (goal - from).normalize()
  pace = minutes_a_foot(slope(land, from, ahead))
  distance = (goal - from).length()
  length = min(min(distance, longest_stride), minutes / pace)
  to = if length == distance { goal } else { from + ahead * length }
  if meets_water(land, nearest_spot(from), nearest_spot(to)) { return none }
  Stride { to, minutes: minutes_for((to - from).length(), pace) }
}

// It goes foot by foot, since a stride may span a channel.
fn meets_water(land: Land, from: Spot, to: Spot) -> Bool {
  claim result == not is_dry(land, from, to)

  for step in 0..step_count(from, to) {
    (here, next) = (spot_along(from, to, step), spot_along(from, to, step + 1))
    if land.exact_height(next) == 0 { return true }

    // A channel along the triangles' diagonal can run between one foot and the next.
    (one, other) = (Spot { x: here.x, y: next.y }, Spot { x: next.x, y: here.y })
    is_across_diagonal = next.x - here.x == here.y - next.y
    if is_across_diagonal and max(land.exact_height(one), land.exact_height(other)) == 0 {
      return true
    }
  }

  land.exact_height(to) == 0
}

fn minutes_for(feet: F64, pace: F64) -> F64 {
  require 0.0 <= feet <= longest_stride + 1.0
  proved require 0.007_692_3 <= pace <= 1e9
  claim feet <= 130.001 * result

  max(feet * pace, least_minutes)
}

fn slope(land: Land, from: Point, ahead: Point) -> F64 {
  here = land.exact_height(nearest_spot(from))
  there = land.exact_height(nearest_spot(from + ahead * longest_stride))
  (F64(there) - F64(here)) / F64(parts_per_foot) / longest_stride
}

fn minutes_a_foot(slope: F64) -> F64 {
  1.0 / level_feet_a_minute + max(slope / ascent_feet_a_minute, -slope / descent_feet_a_minute)
}

expect (minutes_a_foot(0.0) * 1300.0).is_near(10.0, 0.001)
expect (minutes_a_foot(0.3) * 1300.0).is_near(23.0, 0.001)
expect (minutes_a_foot(-0.6) * 1300.0).is_near(16.5, 0.001)
