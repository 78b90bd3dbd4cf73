// The tops that she has noted and the cairns that she has built, wherever they're in sight.
import browser
import math { tau }
import shading
import ../paint/camera { Camera, Projected }
import ../rules/cairn { Cairn }
import ../rules/compass { point_of }
import ../rules/day { Day, daylight_minutes }
import ../rules/land { Spot }
import ../rules/sight { can_see }
import ../rules/units { Units }
import ../rules/walker { Walker }
import ../words
import ./eyepiece { ring_center, ring_reach }
import ./ink { Pen, amber, chalk, ice, line, slate, width_of }
import ./tags { Frame, Tag, lay_out_around }

const cairn_feet = 8.0
const courses = 7

// The ground that the level is reading, and the ring round it. Nothing may be drawn over that,
// except for its own small marks.
data Sighted { spot: Spot, ring: Frame }

fn Sighted.of(camera: Camera, walker: Walker) -> Sighted? {
  at = try ring_center(camera, walker)
  Sighted { spot: try walker.reading?.spot, ring: Frame.around(at.x, at.y, ring_reach) }
}

fn Sighted.is_hidden_by(self, mark: Frame, marked: Spot) -> Bool {
  mark.touches(@ring) and (marked != @spot or mark.height > ring_reach)
}

pub fn draw_landmarks(pen: Pen, camera: Camera, walker: Walker, units: Units) {
  day = walker.day
  sighted = Sighted.of(camera, walker)
  var tags = List<Tag>()
  for id, _ in day.notebook.notes {
    spot = day.range.tops[id].spot
    at = in_view(camera, day, spot) else continue
    is_ruled_out = day.notebook.rules_out(id)
    if is_ruled_out and day.cairn_at(spot) is none {
      cross = Frame.around(at.x, at.y - 9.0, 6.0)
      if sighted?.is_hidden_by(cross, spot) != true { draw_cross(pen, at.x, at.y - 9.0) }
    } else {
      color = if is_ruled_out { ice } else { amber }
      tags.push(Tag { x: at.x, y: at.y, lines: [words.name_of(day, id)], color })
    }
  }

  for cairn in day.cairns {
    draw_cairn(pen, camera, day, cairn, sighted)
    if day.range.top_at(cairn.spot) is none and in_view(camera, day, cairn.spot) is some(at) {
      height = units.height(day.range.land.height(cairn.spot))
      tags.push(Tag { x: at.x, y: at.y, lines: ["Cairn, {height}"], color: chalk })
    }
  }

  ring: List<Frame> = if sighted is some(ground) { [ground.ring] } else { [] }
  lay_out_around(ring, tags, camera.width, text => width_of(pen, text)).draw(pen)
}

fn in_view(camera: Camera, day: Day, spot: Spot) -> Projected? {
  at = camera.project(point_of(spot), F64(day.range.land.height(spot)))
  if spot == day.spot() or not 0.0 <= at.x <= camera.width or at.y < 0.0 { return none }
  if can_see(day.range.land, day.spot(), spot) { at } else { none }
}

fn draw_cross(pen: Pen, x: F64, y: F64) {
  for (color, width) in [(slate, 4.5), (ice, 2.0)] {
    line(pen, (x - 4.0, y - 4.0), (x + 4.0, y + 4.0), color, width: width)
    line(pen, (x - 4.0, y + 4.0), (x + 4.0, y - 4.0), color, width: width)
  }
}

fn draw_cairn(pen: Pen, camera: Camera, day: Day, cairn: Cairn, sighted: Sighted?) {
  at = camera.project(point_of(cairn.stones()), F64(day.range.land.height(cairn.stones())))
  if not -200.0 < at.x < camera.width + 200.0 { return }
  if not can_see(day.range.land, day.spot(), cairn.spot) { return }

  stone = max(cairn_feet * camera.focal / max(at.distance, 6.0), 8.0) / F64(courses)
  pile = Frame.around(at.x, at.y - stone * 2.5, stone * 3.5)
  if sighted?.is_hidden_by(pile, cairn.spot) == true { return }

  pen.fill_style = "rgb(16 22 34 / 0.3)"
  pen.begin_path()
  pen.ellipse(at.x, at.y + stone * 0.2, stone * 3.5, stone * 0.7, 0, 0, tau)
  pen.fill()

  // The stones dim through the last two hours, as the hills do.
  light = min(0.35 + 0.65 * (daylight_minutes - day.minutes) / 120.0, 1.0)
  for course in 0..courses {
    count = courses - course
    for n in 0..count {
      across = F64(n) - F64(count - 1) / 2.0 + 0.4 * F64(shading.random(course + 9 * n)) - 0.2
      draw_stone(
        pen,
        at.x + across * stone * 0.8,
        at.y - F64(course) * stone * 0.85,
        stone,
        course * courses + n,
        light,
      )
    }
  }
}

// Each number gives a stone its own outline and shade.
fn draw_stone(pen: Pen, x: F64, y: F64, size: F64, number: Int, light: F64) {
  shade = pen.create_linear_gradient(x, y - size * 0.6, x + size * 0.3, y + size * 0.6)
  shade.add_color_stop(0, "hsl(35 8% {light * (44.0 + 20.0 * F64(shading.random(number)))}%)")
  shade.add_color_stop(1, "hsl(225 10% {light * 19.0}%)")
  pen.fill_style = shade
  pen.begin_path()
  for corner in 0..7 {
    angle = F64(number) + tau * F64(corner) / 7.0
    reach = size * (0.52 + 0.2 * F64(shading.random(number * 7 + corner)))
    pen.line_to(x + angle.cos() * reach * 1.05, y + angle.sin() * reach * 0.9)
  }

  pen.fill()
}
