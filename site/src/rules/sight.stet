// What a walker can see from where she stands. It's all worked out in whole numbers.
import ./land { Land, Spot, parts_per_foot }
import ./triangle { Place, Triangle }

// The feet from her boots to her eyes.
pub const eye_height = 6

// A sight line is tested in steps of a foot, east to west or north to south, whichever is longer.
pub fn step_count(from: Spot, to: Spot) -> u16 {
  u16(max((to.x - from.x).abs(), (to.y - from.y).abs()))
}

// The spot that's nearest to the sight line after some of its steps.
pub fn spot_along(from: Spot, to: Spot, step: u16) -> Spot {
  require 0 < step < step_count(from, to)

  // It's within half a foot of the true line, each way.
  spec count = Int(step_count(from, to))
  claim 2 * ((result.x - from.x) * count - (to.x - from.x) * step).abs() <= count
  claim 2 * ((result.y - from.y) * count - (to.y - from.y) * step).abs() <= count

  steps = Int(step_count(from, to))
  Spot {
    x: (from.x * (steps - step) + to.x * step + steps / 2) / steps,
    y: (from.y * (steps - step) + to.y * step + steps / 2) / steps,
  }
}

// A fraction of the way along a sight line.
pub spec data Share { part: Int, whole: Int }

spec fn Share.is_on_line(self) -> Bool { 0 <= @part <= @whole and @whole > 0 }

// The number that's this far from `start` to `end`, multiplied by `whole`.
spec fn Share.of(self, start: Int, end: Int) -> Int { start * (@whole - @part) + end * @part }

spec fn Share.place(self, from: Spot, to: Spot) -> Place {
  Place { x: @of(from.x, to.x), y: @of(from.y, to.y), scale: @whole }
}

// Nowhere does the ground rise above the straight line from her eyes to the target.
pub spec fn is_in_sight(land: Land, from: Spot, to: Spot) -> Bool {
  opaque

  every share: Share { not is_blocked_at(land, from, to, share) }
}

spec fn is_blocked_at(land: Land, from: Spot, to: Spot, share: Share) -> Bool {
  opaque

  share.is_on_line() and any triangle: Triangle { blocks(land, triangle, from, to, share) }
}

spec fn blocks(land: Land, triangle: Triangle, from: Spot, to: Spot, share: Share) -> Bool {
  place = share.place(from, to)
  triangle.is_on(land)
    and triangle.covers(place)
    and triangle.height(land, place) > share.of(eye_level(land, from), land.exact_height(to))
}

fn eye_level(land: Land, from: Spot) -> Int {
  Int(land.exact_height(from)) + eye_height * parts_per_foot
}

pub fn can_see(land: Land, from: Spot, to: Spot) -> Bool {
  claim result == is_in_sight(land, from, to)

  first_obstacle(land, from, to) is none
}

// The ground that she sees when she looks toward a spot, which is that spot or something in its
// way.
pub fn ground_toward(land: Land, from: Spot, to: Spot) -> Spot {
  claim is_in_sight(land, from, result)
  claim if is_in_sight(land, from, to) { result == to }

  // Higher ground can only hide behind ground that's also above her.
  claim if land.height(to) > land.height(from) { land.height(result) > land.height(from) }

  var seen = to
  while first_obstacle(land, from, seen) is some(obstacle) {
    decreases step_count(from, seen)

    seen = obstacle
  }

  seen
}

fn first_obstacle(land: Land, from: Spot, to: Spot) -> Spot? {
  claim (result is none) == is_in_sight(land, from, to)
  claim if result is some(obstacle) { step_count(from, obstacle) < step_count(from, to) }
  claim if result is some(obstacle) and land.height(to) > land.height(from) {
    land.height(obstacle) > land.height(from)
  }

  eye = eye_level(land, from)
  target = Int(land.exact_height(to))
  steps = step_count(from, to)
  for step in 1..steps {
    spot = spot_along(from, to, step)
    if Int(land.exact_height(spot)) * steps > eye * (steps - step) + target * step {
      // The line is never lower than both of its ends.
      prove eye * (steps - step) + target * step >= min(eye, target) * steps
      return spot
    }
  }

  none
}
