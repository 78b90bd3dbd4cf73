// Rain carves gullies. Each drop runs downhill, picks up grit where it's steep, and leaves it where
// the slope eases.
import random { Rng }
import vectors { vec2 }
import ../rules/compass { Point }

const steps_per_drop = 48
const inertia = 0.3

// The feet of grit that a drop can carry, for each foot that it falls in a step.
const capacity = 0.9
const pick_up_rate = 0.1
const settle_rate = 0.12

pub fn erode(edit heights: [F64], side: Size, drops: Int, edit rng: Rng) {
  for _ in 0..drops {
    run_drop(edit heights, side, vec2(rng.float(), rng.float()) * F64(side))
  }
}

// Evens out each post with the four around it.
pub fn soften(edit heights: [F64], side: Size, strength: F64) {
  before = heights.list()
  for post in side..heights.size - side {
    around = (before[post - 1] + before[post + 1] + before[post - side] + before[post + side]) / 4.0
    heights[post] += (around - before[post]) * strength
  }
}

// The four posts round a place, and how far east and south of the first one it is, from 0 to 1.
data Square { posts: [Int; 4], east: F64, south: F64 }

fn Square.at(place: Point, side: Size) -> Square? {
  column = try place.x.floor().to_int(0, side - 2)
  row = try place.y.floor().to_int(0, side - 2)
  first = row * side + column
  Square {
    posts: [first, first + 1, first + side, first + side + 1],
    east: place.x - F64(column),
    south: place.y - F64(row),
  }
}

fn Square.weights(self) -> [F64; 4] {
  (west, north) = (1.0 - @east, 1.0 - @south)
  [west * north, @east * north, west * @south, @east * @south]
}

fn Square.height(self, heights: [F64]) -> F64 {
  var height = 0.0
  for i, weight in @weights() { height += heights[@posts[i]] * weight }
  height
}

fn Square.downhill(self, heights: [F64]) -> Point {
  (nw, ne, sw, se) =
    (heights[@posts[0]], heights[@posts[1]], heights[@posts[2]], heights[@posts[3]])
  vec2(nw - ne + sw - se, nw - sw + ne - se).normalize_or_zero()
}

fn run_drop(edit heights: [F64], side: Size, start: Point) {
  var place = start, heading = vec2(0.0, 0.0), grit = 0.0
  for _ in 0..steps_per_drop {
    here = Square.at(place, side) else return
    heading = here.downhill(heights).mix(heading, inertia).normalize() else return
    place += heading
    next = Square.at(place, side) else return
    fall = here.height(heights) - next.height(heights)
    spare = fall * capacity - grit
    taken = if fall < 0.0 {
      max(fall, -grit)
    } else if spare > 0.0 {
      spare * pick_up_rate
    } else {
      spare * settle_rate
    }

    grit += taken
    for i, weight in here.weights() { heights[here.posts[i]] -= taken * weight }
  }
}
