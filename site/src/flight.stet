// At the end of the day the view lifts off from her eyes, and flies out to take in the whole
// island.
import vectors { vec2 }
import ./paint/camera { Camera }
import ./paint/painter { Scene }
import ./rules/compass { Point, direction, distance_to, point_of, turn_between }
import ./rules/range { Range }

const flight_seconds = 4.0

// The island is shown in the last of the sun.
const golden_hour = 0.79

// To make room for its labels, the range shrinks to no less than this share of its size.
const least_zoom = 0.6

// The view circles the island by this many degrees for each one that a drag crosses.
const drag_gearing = 4.0

// The pixels for each radian in a view of this size, if the range doesn't have to shrink.
fn full_focal(width: F64, height: F64) -> F64 { 1.5 * min(width, height * 1.7) }

// The view circles a point, `aim` feet above the sea, and takes in this radius round it. `dip` is
// how steeply it looks down. `overview` is 1 if it's of the whole island, and 0 if of one peak.
data Orbit { x: F64, y: F64, aim: F64, radius: F64, dip: F64, sea_level: F64, overview: F64 }
Orbit is vector

fn Orbit.distance(self) -> F64 { 3.0 * @radius }
fn Orbit.altitude(self) -> F64 { @aim + @dip * @distance() }

fn Orbit.of_island(range: Range) -> Orbit {
  spots = range.peaks().map(id => range.tops[id].spot)
  var center = point_of(spots[0])

  // Stepping less and less toward the farthest peak closes in on the middle of them all.
  for step in 2..50 {
    farthest = spots.max_by(spot => distance_to(center, spot)) else break
    center = center.mix(point_of(farthest), 1.0 / F64(step))
  }

  radius = 1000.0 + 1.06 * (spots.map(spot => distance_to(center, spot)).max() else 0.0)
  Orbit {
    x: center.x,
    y: center.y,
    aim: F64(range.highest().height),
    radius,
    dip: 0.2,
    sea_level: 0.0,
    overview: 1.0,
  }
}

fn Orbit.of_peak(range: Range, id: Size) -> Orbit {
  top = range.tops[id]
  Orbit {
    x: F64(top.spot.x),
    y: F64(top.spot.y),
    aim: F64(top.height),
    radius: 4200.0,
    dip: 0.36,
    sea_level: F64(top.col()),
    overview: 0.0,
  }
}

// From whichever side she looks, the peaks' tips and cols are all between these slopes, which are
// measured up from the middle of the view.
data Span { highest: F64, lowest: F64 }

fn Span.of(range: Range, orbit: Orbit) -> Span {
  var highest = -F64.infinity(), lowest = F64.infinity()
  for id in range.peaks() {
    top = range.tops[id]
    out = distance_to(vec2(orbit.x, orbit.y), top.spot)
    highest = max(highest, (F64(top.height) - orbit.altitude()) / (orbit.distance() + out))
    lowest = min(lowest, (F64(top.col()) - orbit.altitude()) / (orbit.distance() - out))
  }

  Span { highest: highest + orbit.dip, lowest: lowest + orbit.dip }
}

// The zoom and the upward tilt that leave `sky` pixels above the range, or as many as they can with
// each peak's bar still in view.
fn Span.make_room(self, sky: F64, height: F64, focal: F64) -> (F64, F64) {
  skyline = height / 2.0 - @highest * focal
  if sky <= skyline { return (1.0, 0.0) }

  (bottom, depth) = (height - 4.0, (@highest - @lowest) * focal)
  zoom = ((bottom - sky) / depth).clamp(least_zoom, 1.0)
  lowered = min(sky, bottom - depth * zoom)
  (zoom, @highest + (lowered - height / 2.0) / (focal * zoom))
}

// While a peak is `flooded`, the view closes in on it, and the sea rises to its col. `progress` is
// that of the flight out, and `shift` that of the move from one orbit to the next, both from 0
// to 1.
pub type Flight {
  progress: F64 = 0.0,
  bearing: F64 = 10.0,
  last_orbit: Orbit,
  next_orbit: Orbit,
  shift: F64 = 1.0,
  span: Span,
  is_instant: Bool,
  pub readonly flooded: Size? = none,
}

pub fn Flight.new(range: Range, is_instant: Bool) -> Flight {
  orbit = Orbit.of_island(range)
  Flight { last_orbit: orbit, next_orbit: orbit, span: Span.of(range, orbit), is_instant }
}

pub fn Flight.has_arrived(self) -> Bool { @progress == 1.0 }

pub fn Flight.circle(edit self, degrees: F64) {
  if @has_arrived() { @bearing += degrees }
}

// A drag goes by the range's full size, so it turns no faster when that has shrunk for its labels.
pub fn Flight.drag(edit self, pixels_right: F64, width: F64, height: F64) {
  @circle(drag_gearing * (pixels_right / full_focal(width, height)).to_degrees())
}

pub fn Flight.toggle_flood(edit self, range: Range, peak: Size) {
  @flooded = if @flooded == peak { none } else { peak }
  (@last_orbit, @shift) = (@orbit(), 0.0)
  @next_orbit = if @flooded is none { Orbit.of_island(range) } else { Orbit.of_peak(range, peak) }
}

pub fn Flight.advance(edit self, seconds: F64) {
  step = if @is_instant { 1.0 } else { seconds / flight_seconds }
  (@progress, @shift) = (min(@progress + step, 1.0), min(@shift + 2.0 * step, 1.0))
}

fn Flight.orbit(self) -> Orbit { @last_orbit + (@next_orbit - @last_orbit) * smooth(@shift) }

// `sky` is how many pixels the peaks' labels need, above the whole range.
pub fn Flight.scene(self, start: Scene, sky: F64) -> Scene {
  (from, orbit, share) = (start.camera, @orbit(), smooth(@progress))
  offshore = vec2(orbit.x, orbit.y) - direction(@bearing) * orbit.distance()
  focal = full_focal(from.width, from.height)
  (zoom, lift) = @span.make_room(sky, from.height, focal)

  // It climbs before it travels, so that it doesn't pass through a mountain.
  camera = Camera {
    ..from,
    position: from.position.mix(offshore, share.powi(3)),
    altitude: mix(from.altitude, orbit.altitude(), share),
    bearing: from.bearing + turn_between(from.bearing, @bearing) * share,
    tilt: mix(from.tilt, lift * orbit.overview - orbit.dip, share),
    focal: mix(from.focal, focal * mix(1.0, zoom, orbit.overview), share),
  }

  Scene {
    camera,
    day_gone: mix(start.day_gone, golden_hour, share),
    sea_level: orbit.sea_level * share,
  }
}

fn smooth(share: F64) -> F64 { share * share * (3.0 - 2.0 * share) }

fn mix(from: F64, to: F64, share: F64) -> F64 { from + (to - from) * share }
