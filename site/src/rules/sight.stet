// What a walker can see from where she stands. It's all worked out in whole numbers.
import ./land { Land, Spot, parts_per_foot, spacing }
import ./triangle { Place, Triangle, ground_is_on_triangle, place_of }

part sight_lemmas

// The feet from her boots to her eyes.
pub const eye_height = 6

// A line's steps are a foot each, east to west or north to south, whichever is longer.
pub fn step_count(from: Spot, to: Spot) -> u16 {
  u16(max((to.x - from.x).abs(), (to.y - from.y).abs()))
}

// The spot that's nearest to a line after some of its steps.
pub fn spot_along(from: Spot, to: Spot, step: u16) -> Spot {
  require from != to and step <= step_count(from, to)

  // It's within half a foot of the true line, each way.
  spec count = Int(step_count(from, to))
  claim 2 * ((result.x - from.x) * count - (to.x - from.x) * step).abs() <= count
  claim 2 * ((result.y - from.y) * count - (to.y - from.y) * step).abs() <= count

  steps = Int(step_count(from, to))
  Spot {
    x: (from.x * (steps - step) + to.x * step + steps / 2) / steps,
    y: (from.y * (steps - step) + to.y * step + steps / 2) / steps,
  }
}

// A fraction of the way along a sight line.
pub spec data Share { part: Int, whole: Int }

spec fn Share.is_on_line(self) -> Bool { 0 <= @part <= @whole and @whole > 0 }

// The number that's this far from `start` to `end`, multiplied by `whole`.
spec fn Share.of(self, start: Int, end: Int) -> Int { start * (@whole - @part) + end * @part }

spec fn Share.place(self, from: Spot, to: Spot) -> Place {
  Place { x: @of(from.x, to.x), y: @of(from.y, to.y), scale: @whole }
}

// Nowhere does the ground rise above the straight line from her eyes to the target.
pub spec fn is_in_sight(land: Land, from: Spot, to: Spot) -> Bool {
  opaque

  every share: Share { not is_blocked_at(land, from, to, share) }
}

spec fn is_blocked_at(land: Land, from: Spot, to: Spot, share: Share) -> Bool {
  opaque

  share.is_on_line() and any triangle: Triangle { blocks(land, triangle, from, to, share) }
}

spec fn blocks(land: Land, triangle: Triangle, from: Spot, to: Spot, share: Share) -> Bool {
  place = share.place(from, to)
  triangle.is_on(land)
    and triangle.covers(place)
    and triangle.height(land, place) > share.of(eye_level(land, from), land.exact_height(to))
}

fn eye_level(land: Land, from: Spot) -> Int {
  Int(land.exact_height(from)) + eye_height * parts_per_foot
}

pub fn can_see(land: Land, from: Spot, to: Spot) -> Bool {
  claim result == is_in_sight(land, from, to)

  first_obstacle(land, from, to) is none
}

// The ground that she sees when she looks toward a spot, which is that spot or something in its
// way.
pub fn ground_toward(land: Land, from: Spot, to: Spot) -> Spot {
  claim is_in_sight(land, from, result)
  claim if is_in_sight(land, from, to) { result == to }

  // Higher ground can only hide behind ground that's also above her.
  claim if land.height(to) > land.height(from) { land.height(result) > land.height(from) }

  var seen = to
  while first_obstacle(land, from, seen) is some(obstacle) {
    decreases feet_apart(from, seen)

    seen = obstacle
  }

  seen
}

spec fn feet_apart(from: Spot, to: Spot) -> Int { (to.x - from.x).abs() + (to.y - from.y).abs() }

// An obstacle is nearer than the target, and is above her if the target is.
spec fn is_obstacle(land: Land, from: Spot, to: Spot, spot: Spot) -> Bool {
  feet_apart(from, spot) < feet_apart(from, to)
    and if land.height(to) > land.height(from) { land.height(spot) > land.height(from) }
}

// The three ways that the triangles' edges run.
type Grain = north_south | east_west | diagonal

// This stays the same along the grain, and is a multiple of the spacing on an edge.
fn Grain.offset(self, spot: Spot) -> Int {
  match self {
    :north_south => spot.x
    :east_west => spot.y
    :diagonal => spot.x - spot.y
  }
}

fn Grain.span(self, from: Spot, to: Spot) -> Int { (@offset(to) - @offset(from)).abs() }

// The nearest ground that's in the way. Each triangle is flat, so if it rises above a sight line,
// it does so where the line crosses an edge.
fn first_obstacle(land: Land, from: Spot, to: Spot) -> Spot? {
  claim (result is none) == is_in_sight(land, from, to)
  claim if result is some(spot) { is_obstacle(land, from, to, spot) }

  var first: Spot? = none
  for grain in Grain.all {
    spot = obstacle_across(land, from, to, grain) else continue
    if first is some(other) and step_count(from, other) <= step_count(from, spot) { continue }
    first = spot
  }

  proof edges_are_enough(land, from, to)
  first
}

// The line is on an edge once it has gone this many feet across the grain.
spec fn is_crossing(from: Spot, to: Spot, grain: Grain, feet: Int) -> Bool {
  (start, end) = (grain.offset(from), grain.offset(to))
  (if start < end { start + feet } else { start - feet }).floor_mod(spacing) == 0
}

spec fn clears_edges(land: Land, from: Spot, to: Spot, grain: Grain) -> Bool {
  whole = grain.span(from, to)
  every part in 1..whole {
    if is_crossing(from, to, grain, part) {
      not is_blocked_at(land, from, to, Share { part, whole })
    }
  }
}

// Finds the first edge of this grain that's in the way, and goes back to where the line enters that
// hill.
fn obstacle_across(land: Land, from: Spot, to: Spot, grain: Grain) -> Spot? {
  claim (result is none) == clears_edges(land, from, to, grain)
  claim if result is some(spot) { is_obstacle(land, from, to, spot) }

  (start, end) = (grain.offset(from), grain.offset(to))
  first_edge = spacing - (if start < end { start } else { -start }).floor_mod(spacing)
  for edge in first_edge..grain.span(from, to) by spacing {
    var spot = obstacle_at(land, from, to, grain, edge) else continue
    prove is_crossing(from, to, grain, edge)
    for feet in reverse 1..edge { spot = obstacle_at(land, from, to, grain, feet) else break }
    return spot
  }

  none
}

// After a whole number of feet across the grain, the line passes between two spots that are next to
// each other, and the ground is straight between them. If that ground is above the line, this is
// the higher of the two.
fn obstacle_at(land: Land, from: Spot, to: Spot, grain: Grain, part: Int) -> Spot? {
  require 0 < part < grain.span(from, to)
  claim (result is not none)
    == is_blocked_at(land, from, to, Share { part, whole: grain.span(from, to) })
  claim if result is some(spot) { is_obstacle(land, from, to, spot) }

  whole = grain.span(from, to)
  (x, y) = (mix(from.x, to.x, part, whole), mix(from.y, to.y, part, whole))
  before = Spot { x: x / whole, y: y / whole }
  after = Spot { x: x.ceil_div(whole), y: y.ceil_div(whole) }
  between = max(x % whole, y % whole)
  spec share = Share { part, whole }
  proof rounding_straddles(from, to, grain, share, before, after, between)
  proof blocked_between(land, from, to, share, before, after, between)
  if max(after.x, after.y) > (land.side - 1) * spacing { return none }

  (one, other) = (land.exact_height(before), land.exact_height(after))
  (eye, target) = (eye_level(land, from), land.exact_height(to))
  if mix(one, other, between, whole) <= mix(eye, target, part, whole) { return none }

  // The line is never lower than both of its ends, nor the ground higher than both spots.
  proof stays_between_ends(share, eye, target)
  proof stays_between_ends(Share { part: between, whole }, one, other)
  prove max(one, other) > min(eye, target)
  if one > other { before } else { after }
}

// The number that's `part / whole` of the way from `start` to `end`, multiplied by `whole`.
fn mix(start: Int, end: Int, part: Int, whole: Int) -> Int { start * (whole - part) + end * part }
