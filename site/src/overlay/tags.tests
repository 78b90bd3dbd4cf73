import vectors { vec2 }
import ../flight { Flight }
import ../island/island { generate }
import ../paint/camera { Camera }
import ../paint/painter { Scene }
import ../rules/compass { point_of }

type Left = Int where 0 <= it <= 280
type Top = Int where -40 <= it <= 200

test "wherever labels would like to be, each ends up below the top of the view, and clear of the rest" (
  places: [(Left, Top); 12],
  has_two_lines: Bool,
) {
  height = if has_two_lines { 39.0 } else { 23.0 }
  frames = arrange(places.map(((left, top)) => Frame {
    left: F64(left),
    top: F64(top),
    width: 80.0,
    height,
  }))

  for i, frame in frames {
    expect frame.top > 0.0 and frame.left == F64(places[i].0)
    for other in frames[..i] {
      expect (frame.left - other.left).abs() >= 80.0 or (frame.top - other.top).abs() >= height
    }
  }
}

// On a phone of 360 by 640, the view is 288 pixels high, and the lowest row of labels is near 80.
test "ten peaks' labels fit a phone's panorama, however the peaks line up" (lefts: [Left; 10]) {
  width = each(80.0, 130.0)
  frames = arrange(lefts.map(left => Frame { left: F64(left), top: 80.0, width, height: 23.0 }))
  expect frames.all(frame => 0.0 < frame.top <= 288.0 - frame.height)
}

fn expect_in_the_sky(frames: [Frame], skyline: F64) {
  for i, frame in frames {
    expect 0.0 <= frame.left <= 360.0 - frame.width and 0.0 < frame.top < skyline - frame.height
    expect not frames[..i].any(other => other.touches(frame))
  }
}

// These are centered on their stalks, as far as a phone's view allows.
fn phone_rows(stalks: [F64], widths: [F64], skyline: F64) -> List<Frame> {
  frames = List.filled_by(stalks.size, i => Frame {
    left: (stalks[i] - widths[i] / 2.0).clamp(0.0, 360.0 - widths[i]),
    top: 0.0,
    width: widths[i],
    height: 23.0,
  })

  in_rows(frames, stalks, 360.0, skyline - 24.0)
}

type Stalk = Int where 0 <= it <= 360
type Width = Int where 60 <= it <= 118
type Skyline = Int where 110 <= it <= 288

test "in rows, twelve labels fit a phone's sky, however the peaks line up" (
  labels: [(Stalk, Width); 12],
  skyline: Skyline,
) {
  (stalks, widths) = (labels.map(label => F64(label.0)), labels.map(label => F64(label.1)))
  expect_in_the_sky(phone_rows(stalks, widths, F64(skyline)), F64(skyline))
}

test "in rows, island 7's labels clear every tip on a phone, from whichever side she looks" {
  set_time_limit(3m)
  range = generate(7).range
  peaks = range.peaks().map(id => range.tops[id])
  widths = peaks.map(peak => if peak.prominence >= 1000 { 122.0 } else { 112.0 })
  camera = Camera {
    position: vec2(0.0, 0.0),
    altitude: 0.0,
    bearing: 0.0,
    tilt: 0.0,
    focal: 1.0,
    width: 360.0,
    height: 288.0,
  }

  var flight = Flight(range, true)
  flight.advance(1.0)
  for _ in 0..360 {
    flight.circle(1.0)
    seen = flight.scene(Scene { camera, day_gone: 0.0 }).camera
    tips = peaks.map(peak => seen.project(point_of(peak.spot), F64(peak.height)))
    skyline = tips.map(tip => tip.y).min() else panic("island 7 has peaks")
    expect_in_the_sky(phone_rows(tips.map(tip => tip.x), widths, skyline), skyline)
  }
}
