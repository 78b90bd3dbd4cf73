type Left = Int where 0 <= it <= 280
type Top = Int where -40 <= it <= 200

test "wherever labels would like to be, each ends up below the top of the view, and clear of the rest" (
  places: [(Left, Top); 12],
  has_two_lines: Bool,
) {
  height = if has_two_lines { 39.0 } else { 23.0 }
  frames = arrange(places.map(((left, top)) => Frame {
    left: F64(left),
    top: F64(top),
    width: 80.0,
    height,
  }))

  for i, frame in frames {
    expect frame.top > 0.0 and frame.left == F64(places[i].0)
    for other in frames[..i] {
      expect (frame.left - other.left).abs() >= 80.0 or (frame.top - other.top).abs() >= height
    }
  }
}

// On the hill, tops along one skyline all want the same row. Ten have to fit in 288 pixels.
test "labels that find no room above their stalks pack closely from the top of the view down" (
  lefts: [Left; 10],
) {
  width = each(80.0, 130.0)
  frames = arrange(lefts.map(left => Frame { left: F64(left), top: 80.0, width, height: 23.0 }))
  expect frames.all(frame => 0.0 < frame.top <= 288.0 - frame.height)
}

fn expect_in_the_sky(frames: [Frame], skyline: F64) {
  for i, frame in frames {
    expect 0.0 <= frame.left <= 360.0 - frame.width and 0.0 < frame.top < skyline - frame.height
    expect not frames[..i].any(other => other.touches(frame))
  }
}

// These are centered on their stalks, as far as a phone's view allows.
fn phone_rows(stalks: [F64], widths: [F64], skyline: F64) -> List<Frame> {
  frames = List.filled_by(stalks.size, i => Frame {
    left: (stalks[i] - widths[i] / 2.0).clamp(0.0, 360.0 - widths[i]),
    top: 0.0,
    width: widths[i],
    height: 23.0,
  })

  in_rows(frames, stalks, 360.0, skyline - 24.0)
}

type Stalk = Int where 0 <= it <= 360
type Width = Int where 60 <= it <= 118
type Skyline = Int where 110 <= it <= 288

test "in rows, twelve labels fit a phone's sky, however the peaks line up" (
  labels: [(Stalk, Width); 12],
  skyline: Skyline,
) {
  (stalks, widths) = (labels.map(label => F64(label.0)), labels.map(label => F64(label.1)))
  expect_in_the_sky(phone_rows(stalks, widths, F64(skyline)), F64(skyline))
}

type Letters = Int where 3 <= it <= 24
type ViewWidth = Int where 200 <= it <= 1000

test "the sky that depth_of_rows asks for is enough, however wide the labels and wherever their stalks" (
  labels: [(Stalk, Letters, Bool); 14],
  view_width: ViewWidth,
) {
  count = each(1, 5, 9, 14)
  tags = labels[..count].map(((stalk, letters, is_named)) => Tag {
    x: F64(stalk * view_width / 360),
    y: 1000.0,
    lines: List.filled(if is_named { 2 } else { 1 }, "W".repeat(letters)),
    color: "white",
  })

  width = F64(view_width)
  floor = depth_of_rows(tags.map(tag => tag.lines), width, text => 7.0 * F64(text.size))
  for frame in lay_out_above(floor, tags, width, text => 7.0 * F64(text.size)).frames {
    expect frame.top + frame.height <= floor and 0.0 <= frame.left <= width - frame.width
  }
}
