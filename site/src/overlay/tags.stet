// Labels on stalks, which are moved until they're clear of each other.
import browser
import ./ink { Pen, line, ring, slate, write }

const line_height = 16.0
const shortest_stalk = 20.0
const padding = 7.0
const top_margin = 2.0
const gap = 2.0
const corner = 5.0

// The stalk stands at x and y.
pub data Tag { x: F64, y: F64, lines: List<Text>, color: Text }

pub data Frame { left: F64, top: F64, width: F64, height: F64 }

pub fn Frame.around(x: F64, y: F64, reach: F64) -> Frame {
  Frame { left: x - reach, top: y - reach, width: 2.0 * reach, height: 2.0 * reach }
}

// Each tag, and the frame that its label is drawn in.
pub data Layout { tags: List<Tag>, frames: List<Frame>, is_in_rows: Bool = false }

// Each label is straight above its stalk, and covers no frame that's to be `kept_clear`. The
// earlier tags get the shorter stalks.
pub fn lay_out_around(
  kept_clear: [Frame],
  take tags: List<Tag>,
  view_width: F64,
  text_width: fn(Str) -> F64,
) -> Layout {
  wanted = tags.map(tag => frame_for(tag, view_width, text_width))
  Layout { frames: arrange(wanted, kept_clear: kept_clear), tags }
}

// Each label is straight above its stalk, if they all find room so above `floor`. Otherwise they're
// set out in rows, which pass the floor only if it's higher than `depth_of_rows`.
pub fn lay_out_above(
  floor: F64,
  take tags: List<Tag>,
  view_width: F64,
  text_width: fn(Str) -> F64,
) -> Layout {
  frames = arrange(tags.map(tag => frame_for(tag, view_width, text_width).raised_above(floor)))
  if frames.all(frame => frame.top <= floor - frame.height) { return Layout { tags, frames } }

  rows = in_rows(frames, tags.map(tag => tag.x), view_width, floor)
  Layout { tags, frames: rows, is_in_rows: true }
}

// How far down the view `in_rows` may need to go for these labels, in whatever order their stalks
// stand. If the widest few fit in a row, then so do any that many. `in_rows` deals the labels out
// evenly, so with this many rows none has more than that, and it has no cause to add another.
pub fn depth_of_rows(labels: [List<Text>], view_width: F64, text_width: fn(Str) -> F64) -> F64 {
  sizes = labels.map(lines => size_of(lines, text_width))
  widths = sizes.map(size => size.0).sorted_by(width => -width)
  var in_a_row = 1
  while in_a_row < widths.size and fit_in_a_row(widths[..in_a_row + 1], view_width) {
    in_a_row += 1
  }

  height = sizes.map(size => size.1).max() else 0.0
  top_margin + F64(sizes.size.ceil_div(in_a_row)) * (height + gap) - gap
}

fn fit_in_a_row(widths: [F64], view_width: F64) -> Bool {
  widths.sum(width => width + gap) <= view_width + gap
}

pub fn Layout.draw(self, pen: Pen) {
  for i, tag in @tags {
    line(pen, (tag.x, tag.y - 3.0), @frames[i].joint(tag.x), tag.color)
  }

  for i, tag in @tags {
    frame = @frames[i]
    pen.fill_style = slate
    pen.begin_path()
    pen.round_rect(frame.left, frame.top, frame.width, frame.height, corner)
    pen.fill()
    for n, words in tag.lines {
      y = frame.top + padding / 2.0 + line_height * (F64(n) + 0.55)
      write(pen, words, frame.left + frame.width / 2.0, y, tag.color)
    }

    // In rows, stalks pass behind other labels, so a dot shows where each one ends.
    if @is_in_rows {
      (x, y) = frame.joint(tag.x)
      ring(pen, x, y, 1.5, tag.color, 3.0)
    }
  }
}

fn size_of(lines: [Text], text_width: fn(Str) -> F64) -> (F64, F64) {
  widest = lines.map(words => text_width(words)).max() else 0.0
  (widest + 2.0 * padding, line_height * F64(lines.size) + padding)
}

// Where a label would go if nothing were in its way.
fn frame_for(tag: Tag, view_width: F64, text_width: fn(Str) -> F64) -> Frame {
  (width, height) = size_of(tag.lines, text_width)
  left = max(min(tag.x - width / 2.0, view_width - width), 0.0)
  Frame { left, top: tag.y - shortest_stalk - height, width, height }
}

fn Frame.raised_above(self, floor: F64) -> Frame {
  Frame { ..self, top: min(@top, floor - @height) }
}

fn arrange(wanted: [Frame], kept_clear: [Frame] = []) -> List<Frame> {
  var placed = kept_clear.list()
  for first_choice in wanted {
    var frame = first_choice
    while placed.any(other => other.touches(frame)) { frame.top -= 2.0 }

    // With no room above, it takes the first gap from the top of the view down.
    if frame.top < top_margin {
      frame.top = top_margin
      while placed.any(other => other.touches(frame)) { frame.top += 2.0 }
    }

    placed.push(frame)
  }

  placed[kept_clear.size..].list()
}

// Deals the labels into rows, in the order of their stalks from left to right. There are as many
// rows as fit above `floor`, or more if the labels need them.
fn in_rows(take frames: List<Frame>, stalks: [F64], view_width: F64, floor: F64) -> List<Frame> {
  order = List.filled_by(frames.size, i => i).sorted_by(i => stalks[i])
  height = frames.map(frame => frame.height).max() else 0.0
  room = floor - top_margin - height
  var rows = deal(order, (1.0 + room / (height + gap)).floor().to_int_clamped(1, frames.size))
  while rows.size < frames.size
      and not rows.all(row => fit_in_a_row(row.map(i => frames[i].width), view_width)) {
    rows = deal(order, rows.size + 1)
  }

  pitch = max(room / F64(max(rows.size - 1, 1)), height + gap)
  for n, row in rows {
    // Each makes way for the one on its left, and then for the edge or the one on its right.
    var edge = 0.0
    for i in row {
      frames[i].top = top_margin + F64(n) * pitch
      frames[i].left = max(frames[i].left, edge)
      edge = frames[i].left + frames[i].width + gap
    }

    edge = view_width
    for i in reverse row {
      frames[i].left = min(frames[i].left, edge - frames[i].width)
      edge = frames[i].left - gap
    }
  }

  frames
}

fn deal(cards: [Int], hands: Int) -> List<List<Int>> {
  var dealt = List.filled(hands, List<Int>())
  for n, card in cards { dealt[n % hands].push(card) }
  dealt
}

// Where a stalk meets its label. It leans if the label isn't above its foot.
fn Frame.joint(self, stalk: F64) -> (F64, F64) {
  (stalk.clamp(@left + corner, @left + @width - corner), @top + @height)
}

pub fn Frame.touches(self, other: Frame) -> Bool {
  -@width - gap < @left - other.left < other.width + gap
    and -@height - gap < @top - other.top < other.height + gap
}

test "only a label that's in another's way is raised" {
  frames = [0.0, 30.0, 100.0].map(left => Frame { left, top: 100.0, width: 50.0, height: 20.0 })
  expect arrange(frames).map(frame => frame.top) == [100.0, 78.0, 100.0]
}
