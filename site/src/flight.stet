// At the end of the day the view lifts off from her eyes, and flies out to take in the whole
// island.
import ./gaze { ease }
import ./island/island { middle }
import ./paint/camera { Camera }
import ./paint/painter { Scene }
import ./rules/compass { direction, turn_between }

const flight_seconds = 4.0

// These are in feet. The view is centered on `aim_altitude`, and is `span` across at the island.
const distance = 24_000.0
const altitude = 9500.0
const aim_altitude = 1900.0
const span = 19_000.0

// The island is shown in the last of the sun.
const golden_hour = 0.8

pub type Flight { progress: F64, bearing: F64 = 5.0 }

pub fn Flight.new(is_instant: Bool) -> Flight {
  Flight { progress: if is_instant { 1.0 } else { 0.0 } }
}

pub fn Flight.has_arrived(self) -> Bool { @progress == 1.0 }

pub fn Flight.circle(edit self, degrees: F64) { @bearing += degrees }

pub fn Flight.advance(edit self, seconds: F64) {
  @progress = min(@progress + seconds / flight_seconds, 1.0)
}

pub fn Flight.scene(self, start: Scene) -> Scene {
  from = start.camera
  share = @progress * @progress * (3.0 - 2.0 * @progress)

  // It climbs before it travels, so that it doesn't pass through a mountain.
  camera = Camera {
    ..from,
    position: from.position.mix(middle - direction(@bearing) * distance, share * share),
    altitude: mix(from.altitude, altitude, share),
    bearing: from.bearing + turn_between(from.bearing, @bearing) * share,
    tilt: mix(from.tilt, (aim_altitude - altitude) / distance, share),
    focal: mix(from.focal, min(from.width, from.height * 1.6) * distance / span, share),
  }

  Scene { camera, day_gone: mix(start.day_gone, golden_hour, share) }
}

fn mix(from: F64, to: F64, share: F64) -> F64 { from + (to - from) * share }
