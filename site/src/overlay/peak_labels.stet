// What the closing panorama's labels say, and where they go.
import ../paint/camera { Camera, Projected }
import ../rules/compass { point_of }
import ../rules/day { Day }
import ../rules/figures { RankedPeak, prominence_of, ranked_peaks }
import ../rules/range { Top }
import ../rules/units { Units }
import ../words
import ./ink { amber, chalk }
import ./tags { Frame, Layout, Tag, depth_of_rows, lay_out_above, lay_out_around }

// A view that's narrower than this has no room for the peaks' names.
const roomy_width = 700.0

// The pixels that are left between the labels and the highest tip, and the fewest that will do.
const headroom = 24.0
const least_headroom = 4.0

pub fn color_of(day: Day, id: Size, chosen: Size?) -> Str {
  if id == (chosen else day.range.summit) { amber } else { chalk }
}

pub fn tip_of(camera: Camera, top: Top) -> Projected {
  camera.project(point_of(top.spot), F64(top.height))
}

pub fn lay_out_labels(
  camera: Camera,
  day: Day,
  chosen: Size?,
  units: Units,
  text_width: fn(Str) -> F64,
) -> Layout {
  match chosen {
    some(id) => lay_out_chosen(camera, day, id, units, text_width)
    none => lay_out_range(camera, day, units, text_width)
  }
}

// From close by there may be no sky in view, so a chosen peak's label goes between the tips.
fn lay_out_chosen(
  camera: Camera,
  day: Day,
  chosen: Size,
  units: Units,
  text_width: fn(Str) -> F64,
) -> Layout {
  peaks = ranked_peaks(day.range.value)
  peak = peaks.first_where(peak => peak.id == chosen) else panic("only a peak can be chosen")
  tag = tag_on(camera, peak, label(day, peak, camera.width, units), color_of(day, chosen, chosen))
  tips = peaks.map(other => tip_of(camera, other.top)).map(tip => Frame.around(tip.x, tip.y, 2.0))
  lay_out_around(tips, [tag], camera.width, text_width)
}

// The labels all go above the skyline, where they hide no mountain. While there's no room for that,
// one more of them gives its rank alone.
fn lay_out_range(camera: Camera, day: Day, units: Units, text_width: fn(Str) -> F64) -> Layout {
  peaks = ranked_peaks(day.range.value)
  labels = whole_labels(day, peaks, camera.width, units)
  skyline = peaks.map(peak => tip_of(camera, peak.top).y).min() else panic("the summit is a peak")
  for whole in reverse 0..=peaks.size {
    tags = List.filled_by(peaks.size, i => {
      lines: List<Text> = if i < whole { labels[i] } else { [words.ordinal(peaks[i].rank)] }
      tag_on(camera, peaks[i], lines, color_of(day, peaks[i].id, none))
    })

    layout = lay_out_above(skyline - headroom, tags, camera.width, text_width)
    if layout.frames.all(frame => frame.top + frame.height <= skyline - least_headroom) {
      return layout
    }
  }

  // There's no sky at all, as there may not be while the view draws back from a chosen peak.
  Layout { tags: [], frames: [] }
}

fn tag_on(camera: Camera, peak: RankedPeak, take lines: List<Text>, color: Str) -> Tag {
  tip = tip_of(camera, peak.top)
  Tag { x: tip.x, y: tip.y, lines, color }
}

// How many pixels of sky the labels need. It's enough for either unit, so that the range doesn't
// move when she switches.
pub fn sky_for_labels(day: Day, view_width: F64, text_width: fn(Str) -> F64) -> F64 {
  peaks = ranked_peaks(day.range.value)
  var depth = 0.0
  for units in Units.all {
    labels = whole_labels(day, peaks, view_width, units)
    depth = max(depth, depth_of_rows(labels, view_width, text_width))
  }

  depth + headroom
}

fn whole_labels(day: Day, peaks: [RankedPeak], view_width: F64, units: Units) -> List<List<Text>> {
  peaks.map(peak => label(day, peak, view_width, units))
}

fn label(day: Day, peak: RankedPeak, view_width: F64, units: Units) -> List<Text> {
  figures = "{words.ordinal(peak.rank)}  ↓ {prominence_of(day.range.value, peak.id, units)}"
  if view_width < roomy_width { return [figures] }
  if day.cairn_at(peak.top.spot)?.name is some(name) { [name, figures] } else { [figures] }
}
