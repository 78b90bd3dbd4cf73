// The tops that she has noted and the cairns that she has built, wherever they're in sight.
import browser
import math { tau }
import shading
import ../paint/camera { Camera, Projected }
import ../rules/cairn { Cairn }
import ../rules/compass { point_of }
import ../rules/day { Day, daylight_minutes }
import ../rules/land { Spot }
import ../rules/sight { can_see }
import ../rules/units { Units }
import ../rules/walker { Walker }
import ../words
import ./eyepiece { ring_center, ring_reach }
import ./ink { Pen, amber, chalk, ice, line, slate, width_of }
import ./tags { Frame, Tag, lay_out_around }

const cairn_feet = 8.0
const courses = 7

// A cairn that's no more than this many pixels high leaves most of the level's ring clear.
const small_cairn_height = 17.0

// A top that's ruled out, and has no cairn. x and y are the middle of its cross.
data Cross { spot: Spot, x: F64, y: F64 }

// A cairn, whose foot is at x and y, and each of whose stones is `stone` pixels across.
data Pile { spot: Spot, x: F64, y: F64, stone: F64 }

fn Cross.frame(self) -> Frame { Frame.around(@x, @y, 6.0) }
fn Pile.frame(self) -> Frame { Frame.around(@x, @y - @stone * 2.5, @stone * 3.5) }

data Landmarks { crosses: List<Cross> = [], piles: List<Pile> = [], tags: List<Tag> = [] }

pub fn draw_landmarks(pen: Pen, camera: Camera, walker: Walker, units: Units) {
  var marks = Landmarks.in_sight(camera, walker.day, units), kept_clear = List<Frame>()
  if walker.reading is some(reading) and ring_center(camera, walker) is some(at) {
    ring = Frame.around(at.x, at.y, ring_reach)
    marks.uncover(reading.spot, ring)
    kept_clear.push(ring)
  }

  for cross in marks.crosses { draw_cross(pen, cross.x, cross.y) }
  for pile in marks.piles { draw_pile(pen, pile, walker.day.minutes) }
  lay_out_around(kept_clear, marks.tags, camera.width, text => width_of(pen, text)).draw(pen)
}

fn Landmarks.in_sight(camera: Camera, day: Day, units: Units) -> Landmarks {
  var marks = Landmarks {}
  for id, _ in day.notebook.notes { marks.add_top(camera, day, id) }
  for cairn in day.cairns { marks.add_cairn(camera, day, cairn, units) }
  marks
}

fn Landmarks.add_top(edit self, camera: Camera, day: Day, id: Size) {
  spot = day.range.tops[id].spot
  at = in_view(camera, day, spot) else return
  is_ruled_out = day.notebook.rules_out(id)
  if is_ruled_out and day.cairn_at(spot) is none {
    @crosses.push(Cross { spot, x: at.x, y: at.y - 9.0 })
  } else {
    color = if is_ruled_out { ice } else { amber }
    @tags.push(Tag { x: at.x, y: at.y, lines: [words.name_of(day, id)], color })
  }
}

// A cairn on a top has that top's label, and any other has its own.
fn Landmarks.add_cairn(edit self, camera: Camera, day: Day, cairn: Cairn, units: Units) {
  if Pile.of(camera, day, cairn) is some(pile) { @piles.push(pile) }
  if day.range.top_at(cairn.spot) is none and in_view(camera, day, cairn.spot) is some(at) {
    height = units.height(day.range.land.height(cairn.spot))
    @tags.push(Tag { x: at.x, y: at.y, lines: ["Cairn, {height}"], color: chalk })
  }
}

fn Pile.of(camera: Camera, day: Day, cairn: Cairn) -> Pile? {
  at = camera.project(point_of(cairn.stones()), F64(day.range.land.height(cairn.stones())))
  if not -200.0 < at.x < camera.width + 200.0 { return none }
  if not can_see(day.range.land, day.spot(), cairn.spot) { return none }

  stone = max(cairn_feet * camera.focal / max(at.distance, 6.0), 8.0) / F64(courses)
  Pile { spot: cairn.spot, x: at.x, y: at.y, stone }
}

// Leaves out whatever touches the level's ring, but for the cross or the small cairn of the very
// ground that's being read.
fn Landmarks.uncover(edit self, read_spot: Spot, ring: Frame) {
  @crosses.retain(cross => cross.spot == read_spot or not cross.frame().touches(ring))
  @piles.retain(pile => {
    is_small = pile.frame().height <= small_cairn_height
    (pile.spot == read_spot and is_small) or not pile.frame().touches(ring)
  })
}

fn in_view(camera: Camera, day: Day, spot: Spot) -> Projected? {
  at = camera.project(point_of(spot), F64(day.range.land.height(spot)))
  if spot == day.spot() or not 0.0 <= at.x <= camera.width or at.y < 0.0 { return none }
  if can_see(day.range.land, day.spot(), spot) { at } else { none }
}

fn draw_cross(pen: Pen, x: F64, y: F64) {
  for (color, width) in [(slate, 4.5), (ice, 2.0)] {
    line(pen, (x - 4.0, y - 4.0), (x + 4.0, y + 4.0), color, width: width)
    line(pen, (x - 4.0, y + 4.0), (x + 4.0, y - 4.0), color, width: width)
  }
}

fn draw_pile(pen: Pen, pile: Pile, minutes_gone: F64) {
  Pile { x, y, stone, .. } = pile
  pen.fill_style = "rgb(16 22 34 / 0.3)"
  pen.begin_path()
  pen.ellipse(x, y + stone * 0.2, stone * 3.5, stone * 0.7, 0, 0, tau)
  pen.fill()

  // The stones dim through the last two hours, as the hills do.
  light = min(0.35 + 0.65 * (daylight_minutes - minutes_gone) / 120.0, 1.0)
  for course in 0..courses {
    count = courses - course
    for n in 0..count {
      across = F64(n) - F64(count - 1) / 2.0 + 0.4 * F64(shading.random(course + 9 * n)) - 0.2
      draw_stone(
        pen,
        x + across * stone * 0.8,
        y - F64(course) * stone * 0.85,
        stone,
        course * courses + n,
        light,
      )
    }
  }
}

// Each number gives a stone its own outline and shade.
fn draw_stone(pen: Pen, x: F64, y: F64, size: F64, number: Int, light: F64) {
  shade = pen.create_linear_gradient(x, y - size * 0.6, x + size * 0.3, y + size * 0.6)
  shade.add_color_stop(0, "hsl(35 8% {light * (44.0 + 20.0 * F64(shading.random(number)))}%)")
  shade.add_color_stop(1, "hsl(225 10% {light * 19.0}%)")
  pen.fill_style = shade
  pen.begin_path()
  for corner in 0..7 {
    angle = F64(number) + tau * F64(corner) / 7.0
    reach = size * (0.52 + 0.2 * F64(shading.random(number * 7 + corner)))
    pen.line_to(x + angle.cos() * reach * 1.05, y + angle.sin() * reach * 0.9)
  }

  pen.fill()
}
