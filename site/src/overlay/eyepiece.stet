// The view through the level: a round window, a hair along the true horizontal, and a ring on the
// ground that's being read.
import browser
import math { tau }
import ../paint/camera { Camera, Projected }
import ../rules/compass { point_of }
import ../rules/level { Verdict }
import ../rules/walker { Walker }
import ./ink { Pen, amber, chalk, ice, line, ring, slate }

const hair = "rgb(200 30 20 / 0.9)"

// The ring's radius on a top and on other ground, and the width of its dark outline, in pixels.
const ring_on_top = 14.0
const ring_on_ground = 5.0
const ring_outline = 6.0

// No part of the ring is further than this from the ground that it marks.
pub const ring_reach = ring_on_top + ring_outline / 2.0

table color_of(verdict: Verdict) -> Str {
  :above => amber
  :level => chalk
  :below => ice
}

pub fn window_radius(camera: Camera) -> F64 { min(camera.width * 0.48, camera.height * 0.39) }

// Where the ground that she's reading is.
pub fn ring_center(camera: Camera, walker: Walker) -> Projected? {
  spot = try walker.reading?.spot
  camera.project(point_of(spot), F64(walker.day.range.land.height(spot)))
}

// The window closes in as `raised` goes from 0 to 1.
pub fn draw_eyepiece(pen: Pen, camera: Camera, walker: Walker, raised: F64) {
  if raised == 0.0 { return }
  (x, y) = (camera.width / 2.0, camera.height / 2.0)
  radius = window_radius(camera) * (2.0 - raised)
  pen.save()
  pen.global_alpha = raised
  pen.fill_style = "rgb(8 12 20 / 0.66)"
  pen.begin_path()
  pen.rect(0, 0, camera.width, camera.height)
  pen.arc(x, y, radius, 0, tau)
  pen.fill(fill_rule: :evenodd)
  ring(pen, x, y, radius + 6.0, "#2b2214", 14.0)
  ring(pen, x, y, radius + 6.0, "#b8924a", 7.0)
  ring(pen, x, y, radius, "#ecd39a", 1.5)

  // The last ring is still the pen's path, so this keeps the rest inside the window.
  pen.clip()
  line(pen, (x, 0.0), (x, camera.height), "rgb(16 22 34 / 0.4)")
  line(pen, (0.0, camera.horizon()), (camera.width, camera.horizon()), hair, width: 1.5)
  if walker.reading is some(reading) and ring_center(camera, walker) is some(at) {
    size = if reading.top is none { ring_on_ground } else { ring_on_top }
    ring(pen, at.x, at.y, size, slate, ring_outline)
    ring(pen, at.x, at.y, size, color_of(reading.verdict), 3.5)
  }

  pen.restore()
}
