type Left = Int where 0 <= it <= 280
type Top = Int where -40 <= it <= 200

test "wherever labels would like to be, each ends up below the top of the view, and clear of the rest" (
  places: [(Left, Top); 12],
  has_two_lines: Bool,
) {
  height = if has_two_lines { 39.0 } else { 23.0 }
  frames = arrange(places.map(((left, top)) => Frame {
    left: F64(left),
    top: F64(top),
    width: 80.0,
    height,
  }))

  for i, frame in frames {
    expect frame.top > 0.0 and frame.left == F64(places[i].0)
    for other in frames[..i] {
      expect (frame.left - other.left).abs() >= 80.0 or (frame.top - other.top).abs() >= height
    }
  }
}

// On a phone of 360 by 640, the view is 288 pixels high, and the lowest row of labels is near 80.
test "ten peaks' labels fit a phone's panorama, however the peaks line up" (lefts: [Left; 10]) {
  width = each(80.0, 130.0)
  frames = arrange(lefts.map(left => Frame { left: F64(left), top: 80.0, width, height: 23.0 }))
  expect frames.all(frame => 0.0 < frame.top <= 288.0 - frame.height)
}
