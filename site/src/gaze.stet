// Where the walker is looking. Her head follows the skyline by itself, so the keys only have to
// steer, and a drag can add to that.
import vectors { vec2 }
import ./overlay/eyepiece { ring_center, ring_reach, window_radius }
import ./paint/camera { Camera }
import ./rules/compass { Point, direction, distance_to, nearest_spot, point_of }
import ./rules/land { Land, Spot, parts_per_foot }
import ./rules/sight { eye_height }
import ./rules/walker { Walker }

const magnification = 2.0

// She sees at least this many pixels of ground between a reading and the card.
const ground_above_card = 40.0

// The pixels that are left between the ring and the eyepiece's rim, so that the two never touch.
const rim_clearance = 3.0

// A reading may be this slope above or below the middle before the view tilts after it. So the view
// holds still through a sweep of tops that are nearly level, and the hair stays in its middle.
const untilted_slope = 0.08

// The size of the view, and how far down it the controls begin, in the page's pixels. Those are the
// card, and the buttons under it.
pub data Viewport { width: F64, height: F64, controls_top: F64 }

// Where the view should settle, with a tilt and a swing as in a Gaze.
data Framing { tilt: F64, swing: F64 = 0.0 }

// `swing` is how far the view is to the right of her aim, in radians. `level_raised` runs from 0,
// with the level in her pocket, to 1 with it at her eye.
pub type Gaze { tilt: F64, swing: F64 = 0.0, nod: F64 = 0.0, pub readonly level_raised: F64 = 0.0 }

pub fn Gaze.new(walker: Walker) -> Gaze { Gaze { tilt: natural_tilt(walker) } }

pub fn Gaze.look_up(edit self, slope: F64) { @nod = (@nod + slope).clamp(-0.6, 0.6) }

pub fn Gaze.follow(edit self, walker: Walker, seconds: F64, viewport: Viewport) {
  wanted = frame_reading(walker, viewport) else Framing { tilt: natural_tilt(walker) }
  @tilt = ease(@tilt, wanted.tilt, 4.0 * seconds)
  @swing = ease(@swing, wanted.swing, 4.0 * seconds)
  @level_raised =
    ease(@level_raised, if walker.gait == :sighting { 1.0 } else { 0.0 }, 12.0 * seconds)
  if walker.gait != :standing {
    @nod = ease(@nod, 0.0, (1.0 + 8.0 * @level_raised) * seconds)
  }
}

pub fn Gaze.camera(self, walker: Walker, width: F64, height: F64) -> Camera {
  Camera {
    position: walker.day.position,
    altitude: ground_under(walker.day.range.land, walker.day.position) + F64(eye_height),
    bearing: walker.bearing + @swing.to_degrees(),
    tilt: @tilt + @nod,
    focal: max(width * 0.66, height * 0.6) * (1.0 + (magnification - 1.0) * @level_raised),
    width,
    height,
  }
}

// Closes part of the gap, and all of it once it's small, so that the picture comes to rest.
fn ease(from: F64, to: F64, rate: F64) -> F64 {
  step = ((to - from).abs() + 0.02) * rate
  if (to - from).abs() <= step { to } else { from + step.copysign(to - from) }
}

// The level stays as near to the horizontal and to her aim as it can, while the ring is inside the
// eyepiece and above the card.
fn frame_reading(walker: Walker, viewport: Viewport) -> Framing? {
  camera = Gaze { tilt: 0.0, level_raised: 1.0 }.camera(walker, viewport.width, viewport.height)
  at = try ring_center(camera, walker)
  (middle_x, middle_y) = (camera.width / 2.0, camera.height / 2.0)

  // The ring keeps to a box whose corners are just inside the round window, as 0.6² + 0.8² = 1.
  reach = max(window_radius(camera) - ring_reach - rim_clearance, 0.0)
  (across, up) = (0.6 * reach, 0.8 * reach)
  band = min(untilted_slope * camera.focal, up)
  x = at.x.clamp(middle_x - across, middle_x + across)
  lowest = max(viewport.controls_top - ground_above_card, middle_y - up)
  y = min(at.y.clamp(middle_y - band, middle_y + band), lowest)
  Framing { tilt: (y - at.y) / camera.focal, swing: (at.x - x) / camera.focal }
}

// This puts the skyline a little above the middle of the view.
fn natural_tilt(walker: Walker) -> F64 {
  var steepest = -1.0
  for n in 2..30 {
    distance = F64(20 * n * n)
    spot = nearest_spot(walker.day.position + direction(walker.bearing) * distance)
    steepest =
      max(steepest, F64(walker.day.range.land.height(spot) - walker.day.height()) / distance)
  }

  tilt = (steepest - 0.1).clamp(-0.14, 0.9)

  // While she stands by a cairn, she looks down far enough to see it, if the skyline allows.
  cairn = walker.day.cairn_at(walker.day.spot()) else return tilt
  (slope_to(walker, cairn.stones()) + 0.42).clamp(tilt - 0.12, tilt)
}

fn slope_to(walker: Walker, spot: Spot) -> F64 {
  rise = walker.day.range.land.height(spot) - walker.day.height() - eye_height
  F64(rise) / max(distance_to(walker.day.position, spot), 1.0)
}

// The rules know the height at each whole foot. Carrying on down the slope from there stops the
// view from juddering.
fn ground_under(land: Land, position: Point) -> F64 {
  base = point_of(nearest_spot(position))
  here = feet_at(land, base)
  slope =
    vec2(feet_at(land, base + vec2(1.0, 0.0)) - here, feet_at(land, base + vec2(0.0, 1.0)) - here)
  here + slope.dot(position - base)
}

fn feet_at(land: Land, point: Point) -> F64 {
  F64(land.exact_height(nearest_spot(point))) / F64(parts_per_foot)
}
