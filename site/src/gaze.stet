// Where the walker is looking. Her head follows the skyline by itself, so the keys only have to
// steer, and a drag can add to that.
import vectors { vec2 }
import ./paint/camera { Camera }
import ./rules/compass { Point, direction, distance_to, nearest_spot, point_of }
import ./rules/land { Land, Spot, parts_per_foot }
import ./rules/sight { eye_height }
import ./rules/walker { Walker }

const magnification = 2.0

// `level_raised` runs from 0, with the level in her pocket, to 1 with it at her eye.
pub type Gaze { tilt: F64, nod: F64 = 0.0, pub readonly level_raised: F64 = 0.0 }

pub fn Gaze.new(walker: Walker) -> Gaze { Gaze { tilt: natural_tilt(walker) } }

pub fn Gaze.look_up(edit self, slope: F64) { @nod = (@nod + slope).clamp(-0.6, 0.6) }

pub fn Gaze.follow(edit self, walker: Walker, seconds: F64) {
  @tilt = ease(@tilt, natural_tilt(walker), 4.0 * seconds)
  @level_raised =
    ease(@level_raised, if walker.gait == :sighting { 1.0 } else { 0.0 }, 12.0 * seconds)
  if walker.gait != :standing {
    @nod = ease(@nod, 0.0, (1.0 + 8.0 * @level_raised) * seconds)
  }
}

pub fn Gaze.camera(self, walker: Walker, width: F64, height: F64) -> Camera {
  Camera {
    position: walker.day.position,
    altitude: ground_under(walker.day.range.land, walker.day.position) + F64(eye_height),
    bearing: walker.bearing,
    tilt: @tilt + @nod,
    focal: max(width * 0.66, height * 0.6) * (1.0 + (magnification - 1.0) * @level_raised),
    width,
    height,
  }
}

// Closes part of the gap, and all of it once it's small, so that the picture comes to rest.
fn ease(from: F64, to: F64, rate: F64) -> F64 {
  step = ((to - from).abs() + 0.02) * rate
  if (to - from).abs() <= step { to } else { from + step.copysign(to - from) }
}

// This puts the skyline a little above the middle of the view. The level stays as near to the
// horizontal as it can while showing what it's reading.
fn natural_tilt(walker: Walker) -> F64 {
  if walker.reading is some(reading) {
    slope = slope_to(walker, reading.spot)
    return slope - slope.clamp(-0.08, 0.08)
  }

  var steepest = -1.0
  for n in 2..30 {
    distance = F64(20 * n * n)
    spot = nearest_spot(walker.day.position + direction(walker.bearing) * distance)
    steepest =
      max(steepest, F64(walker.day.range.land.height(spot) - walker.day.height()) / distance)
  }

  tilt = (steepest - 0.1).clamp(-0.14, 0.9)

  // While she stands by a cairn, she looks down far enough to see it, if the skyline allows.
  cairn = walker.day.cairn_at(walker.day.spot()) else return tilt
  (slope_to(walker, cairn.stones()) + 0.42).clamp(tilt - 0.12, tilt)
}

fn slope_to(walker: Walker, spot: Spot) -> F64 {
  rise = walker.day.range.land.height(spot) - walker.day.height() - eye_height
  F64(rise) / max(distance_to(walker.day.position, spot), 1.0)
}

// The rules know the height at each whole foot. Carrying on down the slope from there stops the
// view from juddering.
fn ground_under(land: Land, position: Point) -> F64 {
  base = point_of(nearest_spot(position))
  here = feet_at(land, base)
  slope =
    vec2(feet_at(land, base + vec2(1.0, 0.0)) - here, feet_at(land, base + vec2(0.0, 1.0)) - here)
  here + slope.dot(position - base)
}

fn feet_at(land: Land, point: Point) -> F64 {
  F64(land.exact_height(nearest_spot(point))) / F64(parts_per_foot)
}
