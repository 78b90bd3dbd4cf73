// The facts about walks that the proofs in prominence.stet rest on.
part of prominence

// If a walk could step on this post, then the search has seen it.
spec fn is_covered(land: Land, post: Int, seen: [u8], floor: Int) -> Bool {
  if 0 <= post < land.heights.size and land.heights[post] >= floor {
    post < seen.size and seen[post] != 0
  }
}

spec fn is_surrounded(land: Land, post: Size, seen: [u8], floor: Int) -> Bool {
  every next in land.neighbors(post) { is_covered(land, next, seen, floor) }
}

proof fn connects_to_itself(land: Land, post: Size, floor: Int) {
  require post < land.heights.size and land.heights[post] >= floor
  claim connects(land, post, post, floor)

  prove is_walk(land, Walk { posts: [post] }, post, post, floor)
}

proof fn connects_one_further(land: Land, from: Size, post: Size, next: Size, floor: Int) {
  require connects(land, from, post, floor) and land.neighbors(post).has(next)
  require next < land.heights.size and land.heights[next] >= floor
  claim connects(land, from, next, floor)

  prove every walk: Walk {
    if is_walk(land, walk, from, post, floor) { connects(land, from, next, floor) }
  } by {
    prove is_walk(land, Walk { posts: walk.posts + [next] }, from, next, floor)
  }
}

// Once every post that was seen is surrounded, no walk can leave them.
proof fn no_way_out(land: Land, from: Size, seen: [u8], floor: Int) {
  require from < seen.size == land.heights.size and seen[from] != 0
  require every p in 0..seen.size {
    if seen[p] != 0 { is_surrounded(land, p, seen, floor) }
  }

  claim every to in 0..seen.size {
    if connects(land, from, to, floor) { seen[to] != 0 }
  }

  prove every walk: Walk {
    every to in 0..seen.size {
      if is_walk(land, walk, from, to, floor) { seen[to] != 0 }
    }
  } by {
    if walk.posts.last() is some(last) and is_walk(land, walk, from, last, floor) {
      walk_stays_inside(land, walk, seen, floor, walk.posts.size - 1)
    }
  }
}

proof fn walk_stays_inside(land: Land, walk: Walk, seen: [u8], floor: Int, step: Int) {
  require 0 <= step < walk.posts.size and seen.size == land.heights.size
  require is_walk(land, walk, walk.posts[0], walk.posts[walk.posts.size - 1], floor)
  require seen[walk.posts[0]] != 0
  require every p in 0..seen.size {
    if seen[p] != 0 { is_surrounded(land, p, seen, floor) }
  }

  claim seen[walk.posts[step]] != 0

  if step > 0 {
    walk_stays_inside(land, walk, seen, floor, step - 1)

    // The post before was seen, and so were its neighbors.
    prove is_surrounded(land, walk.posts[step - 1], seen, floor)
  }
}

// Raising some posts closes no way to taller ground from any of the others.
pub proof fn raising_keeps_walks(before: Land, after: Land, drop: Int) {
  require after.side == before.side
  require every post, height in before.heights { after.heights[post] >= height }
  claim every post, height in before.heights {
    if after.heights[post] == height and leads_higher(before, post, drop) {
      leads_higher(after, post, drop)
    }
  }

  prove every from, height in before.heights {
    every to in 0..before.heights.size {
      every walk: Walk {
        if is_walk(before, walk, from, to, height - drop) {
          is_walk(after, walk, from, to, height - drop)
        }
      }
    }
  }
}
