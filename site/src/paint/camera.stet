// How the world lands on the canvas. Each column of pixels is one bearing, as in a panorama, so
// everything at the height of the eye lies on one straight line, the horizon.
import ../rules/compass { Point, turn_between }

// `focal` is the pixels for each radian, and `tilt` is the slope of the middle of the view.
pub data Camera {
  position: Point,
  altitude: F64,
  bearing: F64,
  tilt: F64,
  focal: F64,
  width: F64,
  height: F64,
}

pub data Projected { x: F64, y: F64, distance: F64 }

pub fn Camera.horizon(self) -> F64 { @height / 2.0 + @tilt * @focal }

pub fn Camera.bearing_at(self, x: F64) -> F64 {
  @bearing + ((x - @width / 2.0) / @focal).to_degrees()
}

pub fn Camera.x_of(self, bearing: F64) -> F64 {
  @width / 2.0 + turn_between(@bearing, bearing).to_radians() * @focal
}

pub fn Camera.project(self, place: Point, altitude: F64) -> Projected {
  away = place - @position
  distance = max(away.length(), 0.01)
  Projected {
    x: @x_of(away.x.atan2(-away.y).to_degrees()),
    y: @horizon() - (altitude - @altitude) / distance * @focal,
    distance,
  }
}

// The same view, in more or fewer pixels.
pub fn Camera.scaled(self, scale: F64) -> Camera {
  Camera { ..self, focal: @focal * scale, width: @width * scale, height: @height * scale }
}
