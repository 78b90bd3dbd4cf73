// What's drawn over the closing view: her route, and a bar that drops from each peak to its col.
import browser
import ../paint/camera { Camera, Projected }
import ../rules/compass { Point, nearest_spot, point_of }
import ../rules/day { Day }
import ../rules/figures { RankedPeak, prominence_of, ranked_peaks }
import ../rules/range { Top }
import ../rules/units { Units }
import ../words
import ./ink { Pen, amber, chalk, line, ring, slate, width_of }
import ./tags { Frame, Layout, Tag, depth_of_rows, lay_out }

const route_red = "#ff4f42"

// A view that's narrower than this has no room for the peaks' names.
const roomy_width = 700.0

// The pixels that are left between the labels and the highest tip, and the fewest that will do.
const headroom = 24.0
const least_headroom = 4.0

// If a peak is chosen, that's the only one that's marked.
pub fn draw_panorama(pen: Pen, camera: Camera, day: Day, chosen: Size?, units: Units) {
  if chosen is none { draw_route(pen, camera, day) }
  for id in day.range.peaks() {
    if id == (chosen else id) {
      draw_bar(pen, camera, day.range.tops[id], color_of(day, id, chosen))
    }
  }

  lay_out_labels(camera, day, chosen, units, text => width_of(pen, text)).draw(pen)
}

fn color_of(day: Day, id: Size, chosen: Size?) -> Str {
  if id == (chosen else day.range.summit) { amber } else { chalk }
}

fn tip_of(camera: Camera, top: Top) -> Projected {
  camera.project(point_of(top.spot), F64(top.height))
}

fn lay_out_labels(
  camera: Camera,
  day: Day,
  chosen: Size?,
  units: Units,
  measure: fn(Str) -> F64,
) -> Layout {
  peaks = ranked_peaks(day.range.value)
  tips = peaks.map(peak => tip_of(camera, peak.top))
  var tags = List<Tag>()
  for i, peak in peaks {
    if peak.id != (chosen else peak.id) { continue }
    lines = label(day, peak, camera.width, units)
    tags.push(Tag { x: tips[i].x, y: tips[i].y, lines, color: color_of(day, peak.id, chosen) })
  }

  // From close by there may be no sky in view, so a chosen peak's label goes between the tips.
  if chosen is not none {
    clear = tips.map(tip => Frame.around(tip.x, tip.y, 2.0))
    return lay_out(tags, camera.width, measure, kept_clear: clear)
  }

  // The labels all go above the skyline, where they hide no mountain. While there's no room for
  // that, one more of them gives its rank alone.
  skyline = tips.map(tip => tip.y).min() else panic("the summit is a peak")
  for whole in reverse 0..=tags.size {
    if whole < tags.size { tags[whole].lines = [words.ordinal(peaks[whole].rank)] }
    layout = lay_out(tags, camera.width, measure, floor: skyline - headroom)
    if layout.frames.all(frame => frame.top + frame.height <= skyline - least_headroom) {
      return layout
    }
  }

  // There's no sky at all, as there may not be while the view draws back from a chosen peak.
  Layout { tags: [], frames: [], is_crowded: false }
}

// How many pixels of sky the labels need. It's enough for either unit, so that the range doesn't
// move when she switches.
pub fn sky_for_labels(day: Day, view_width: F64, measure: fn(Str) -> F64) -> F64 {
  var depth = 0.0
  for units in Units.all {
    labels = ranked_peaks(day.range.value).map(peak => label(day, peak, view_width, units))
    depth = max(depth, depth_of_rows(labels, view_width, measure))
  }

  depth + headroom
}

fn label(day: Day, peak: RankedPeak, view_width: F64, units: Units) -> List<Text> {
  figures = "{words.ordinal(peak.rank)}  ↓ {prominence_of(day.range.value, peak.id, units)}"
  if view_width < roomy_width { return [figures] }
  if day.cairn_at(peak.top.spot)?.name is some(name) { [name, figures] } else { [figures] }
}

fn draw_bar(pen: Pen, camera: Camera, top: Top, color: Str) {
  tip = tip_of(camera, top)
  col = camera.project(point_of(top.spot), F64(top.col()))
  for (shade, extra) in [(slate, 2.5), (color, 0.0)] {
    line(pen, (tip.x, tip.y), (col.x, col.y), shade, width: 3.0 + extra)
    line(pen, (col.x - 6.0, col.y), (col.x + 6.0, col.y), shade, width: 1.5 + extra)
  }
}

fn draw_route(pen: Pen, camera: Camera, day: Day) {
  pen.stroke_style = route_red
  pen.line_width = 2
  pen.line_join = :round
  pen.begin_path()
  for point in day.trail + [day.position] {
    at = on_ground(camera, day, point)
    pen.line_to(at.x, at.y)
  }

  pen.stroke()
  end = on_ground(camera, day, day.position)
  ring(pen, end.x, end.y, 7.0, route_red, 3.0)
}

fn on_ground(camera: Camera, day: Day, point: Point) -> Projected {
  camera.project(point, F64(day.range.land.height(nearest_spot(point))))
}
