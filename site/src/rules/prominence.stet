// Prominence is the height that you must descend from a top before you can climb anything taller.
// The ground is flat between posts, so the best walk can always keep to the triangles' edges.
import ./land { Land }

part prominence_lemmas

pub spec data Walk { posts: List<Size> }

// A walk goes from each post to a neighbor, and never below `floor`.
pub spec fn is_walk(land: Land, walk: Walk, from: Size, to: Size, floor: Int) -> Bool {
  posts = walk.posts
  posts.size > 0
    and posts[0] == from
    and posts[posts.size - 1] == to
    and (every post in posts { post < land.heights.size and land.heights[post] >= floor })
    and (every i in 1..posts.size { land.neighbors(posts[i - 1]).has(posts[i]) })
}

pub spec fn connects(land: Land, from: Size, to: Size, floor: Int) -> Bool {
  any walk: Walk { is_walk(land, walk, from, to, floor) }
}

// Some walk leads from this post to a taller one, and never goes more than `drop` below its start.
pub spec fn leads_higher(land: Land, from: Size, drop: Int) -> Bool {
  from < land.heights.size and any to in 0..land.heights.size {
    land.heights[to] > land.heights[from] and connects(land, from, to, land.heights[from] - drop)
  }
}

// This drop is enough, and no smaller one is. Where nothing is taller, it's the drop to the sea.
pub spec fn is_prominence(land: Land, post: Size, drop: Int) -> Bool {
  post < land.heights.size
    and 0 <= drop <= land.heights[post]
    and (drop == land.heights[post] or leads_higher(land, post, drop))
    and every less in 0..drop { not leads_higher(land, post, less) }
}

pub fn prominence(land: Land, post: Size) -> Int {
  require post < land.heights.size
  claim is_prominence(land, post, result)

  var low: u16 = 0, high = land.heights[post]
  while low < high {
    // A drop of `high` is enough, or else reaches the sea.
    invariant high == land.heights[post] or leads_higher(land, post, high)

    // No drop of less than `low` is enough.
    invariant every less in 0..Int(low) { not leads_higher(land, post, less) }

    middle = low + (high - low) / 2
    if finds_higher(land, post, middle) { high = middle } else { low = middle + 1 }
  }

  low
}

// Spreads out from a post over all the ground that's within `drop` of its height.
pub fn finds_higher(land: Land, from: Size, drop: u16) -> Bool {
  require from < land.heights.size
  claim result == leads_higher(land, from, drop)

  floor = Int(land.heights[from]) - drop
  proof connects_to_itself(land, from, floor)

  // Nearly every post is on a slope, and needs no search.
  for next in land.neighbors(from) {
    if 0 <= next < land.heights.size and land.heights[next] > land.heights[from] { return true }
  }

  var seen = List.filled(land.heights.size, u8(0))
  var queue: List<Size> = [from], done: Size = 0
  seen[from] = 1
  while done < queue.size {
    // The queue holds only posts that she can reach, and those that are done lead nowhere new.
    invariant every p in 0..seen.size {
      if seen[p] != 0 { queue.has(p) }
    }

    invariant every p in queue { p < land.heights.size and connects(land, from, p, floor) }
    invariant every i in 0..done { land.heights[queue[i]] <= land.heights[from] }
    invariant every i in 0..done { is_surrounded(land, queue[i], seen, floor) }

    post = queue[done]
    if land.heights[post] > land.heights[from] { return true }
    spec before = seen
    for k, next in land.neighbors(post) {
      invariant every p in 0..seen.size {
        if before[p] != 0 { seen[p] != 0 }
      }

      invariant every j in 0..k { is_covered(land, land.neighbors(post)[j], seen, floor) }

      if 0 <= next < seen.size and seen[next] == 0 and land.heights[next] >= floor {
        proof connects_one_further(land, from, post, next, floor)
        seen[next] = 1
        queue.push(next)
      }
    }

    done += 1
  }

  proof no_way_out(land, from, seen, floor)
  false
}
