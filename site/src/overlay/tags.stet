// Labels on stalks, which are moved until they're clear of each other.
import browser
import ./ink { Pen, line, slate, width_of, write }

const line_height = 16.0
const shortest_stalk = 20.0
const padding = 7.0
const top_margin = 2.0

// The stalk stands at x and y.
pub data Tag { x: F64, y: F64, lines: List<Text>, color: Text }

data Frame { left: F64, top: F64, width: F64, height: F64 }

// The earlier tags get the shorter stalks, and no label comes lower than `floor` while there's room
// above it.
pub fn draw_tags(pen: Pen, tags: [Tag], view_width: F64, floor: F64 = F64.infinity()) {
  frames = arrange(tags.map(tag => frame_for(pen, tag, view_width, floor)))
  for i, tag in tags {
    line(pen, (tag.x, tag.y - 3.0), (tag.x, frames[i].top + frames[i].height), tag.color)
  }

  for i, tag in tags {
    frame = frames[i]
    pen.fill_style = slate
    pen.begin_path()
    pen.round_rect(frame.left, frame.top, frame.width, frame.height, 5)
    pen.fill()
    for n, words in tag.lines {
      y = frame.top + padding / 2.0 + line_height * (F64(n) + 0.55)
      write(pen, words, frame.left + frame.width / 2.0, y, tag.color)
    }
  }
}

fn frame_for(pen: Pen, tag: Tag, view_width: F64, floor: F64) -> Frame {
  width = (tag.lines.map(words => width_of(pen, words)).max() else 0.0) + 2.0 * padding
  height = line_height * F64(tag.lines.size) + padding
  left = max(min(tag.x - width / 2.0, view_width - width), 0.0)
  Frame { left, top: min(tag.y - shortest_stalk, floor) - height, width, height }
}

fn arrange(wanted: [Frame]) -> List<Frame> {
  var placed = List<Frame>()
  for first_choice in wanted {
    var frame = first_choice
    while placed.any(other => other.touches(frame)) { frame.top -= 2.0 }

    // With no room above, it takes the first gap from the top of the view down.
    if frame.top < top_margin {
      frame.top = top_margin
      while placed.any(other => other.touches(frame)) { frame.top += 2.0 }
    }

    placed.push(frame)
  }

  placed
}

fn Frame.touches(self, other: Frame) -> Bool {
  gap = 2.0
  -@width - gap < @left - other.left < other.width + gap
    and -@height - gap < @top - other.top < other.height + gap
}

test "only a label that's in another's way is raised" {
  frames = [0.0, 30.0, 100.0].map(left => Frame { left, top: 100.0, width: 50.0, height: 20.0 })
  expect arrange(frames).map(frame => frame.top) == [100.0, 78.0, 100.0]
}
