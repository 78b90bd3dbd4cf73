// Two tops of one height on the same hill would each count as a peak, since neither is taller than
// the other. So before land is surveyed, every top is given a height of its own.
import ./land { Land }
import ./prominence { raising_keeps_walks }
import ./range { is_top, stands_out }

pub spec fn has_no_twins(land: Land) -> Bool {
  every later in 0..land.heights.size {
    every earlier in 0..later {
      if is_top(land, earlier) and is_top(land, later) {
        land.heights[earlier] != land.heights[later]
      }
    }
  }
}

// The land is as it was, except that its tops may have grown.
pub spec fn only_tops_grew(before: Land, after: Land) -> Bool {
  after.side == before.side and every post, height in before.heights {
    after.heights[post] == height or (after.heights[post] > height and is_top(before, post))
  }
}

// From the north, each top is raised to the first height that no earlier one has.
pub fn separate_twins(land: Land) -> Land {
  claim has_no_twins(result)
  claim only_tops_grew(land, result)

  var ground = land, taken = Set<u16>()
  for post in 0..land.heights.size {
    invariant only_tops_grew(land, ground)
    invariant every p in 0..post {
      if is_top(land, p) { taken.has(ground.heights[p]) }
    }

    invariant every later in 0..post {
      every earlier in 0..later {
        if is_top(land, earlier) and is_top(land, later) {
          ground.heights[earlier] != ground.heights[later]
        }
      }
    }

    if not stands_out(land, post) { continue }
    var height = land.heights[post]
    while taken.has(height) { height += 1 }
    ground.heights[post] = height
    taken.add(height)
  }

  // Raising the tops has made no new ones.
  proof raising_keeps_walks(land, ground, range.top_threshold)
  ground
}
