// A mountain range is some land, and a survey of the tops on it.
import ./land { Land, Spot, ground_is_below_posts }
import ./prominence {
  connects, finds_higher, is_prominence, leads_higher, prominence, raising_keeps_walks,
}
import ./twins { only_tops_grew, separate_twins }

// A top counts as a separate peak if its prominence is more than this many feet.
pub const peak_threshold = 300

// A bump whose prominence is no more than this isn't a top at all.
pub const top_threshold = 40

pub data Top { post: Size, spot: Spot, height: Int, prominence: Int }

// A top that isn't a peak is a shoulder.
pub fn Top.is_peak(self) -> Bool { @prominence > peak_threshold }

// The height of the lowest point on the best walk to anything taller.
pub fn Top.col(self) -> Int { @height - @prominence }

// The top has the place, the height and the prominence that the land gives it.
pub spec fn is_rightly_surveyed(land: Land, top: Top) -> Bool {
  is_prominence(land, top.post, top.prominence)
    and top.prominence > top_threshold
    and top.height == land.heights[top.post]
    and top.spot == land.spot_of(top.post)
    and top.height == land.height(top.spot)
}

pub spec fn is_top(land: Land, post: Size) -> Bool {
  post < land.heights.size
    and land.heights[post] > top_threshold
    and not leads_higher(land, post, top_threshold)
}

// Every post that stands out enough to be a top, up to `end`, is in the list.
pub spec fn lists_all(land: Land, tops: [Top], end: Int) -> Bool {
  every post in 0..min(end, land.heights.size) {
    if is_top(land, post) {
      any top in tops { top.post == post }
    }
  }
}

// A top is known by its position in `tops`, and `summit` is the highest one's.
pub type Range { pub readonly land: Land, pub readonly tops: List<Top>, pub readonly summit: Size }
  claim every top in @tops { is_rightly_surveyed(@land, top) }
  claim lists_all(@land, @tops, @land.heights.size)
  // No two tops are of one height.
  claim every later, top in @tops {
    every earlier in 0..later { @tops[earlier].height != top.height }
  }
  // The summit is a peak, and every other top and post is at least a foot lower.
  claim @summit < @tops.size and @tops[@summit].is_peak()
  claim every id, top in @tops { id == @summit or top.height < @tops[@summit].height }
  claim every post, height in @land.heights {
    post == @tops[@summit].post or height < @tops[@summit].height
  }
  claim every spot: Spot { @land.height(spot) <= @tops[@summit].height }

// Returns none if the land is too low to have a peak.
pub fn Range.survey(land: Land) -> Range? {
  claim (result is not none) == any height in land.heights { height > peak_threshold }
  claim if result is some(range) { only_tops_grew(land, range.land) }

  if (try land.heights.max()) <= peak_threshold { return none }
  var ground = separate_twins(land)
  highest = try highest_post(ground.heights)

  // The summit gets one more foot.
  spec before = ground
  ground.heights[highest] += 1
  proof raising_keeps_walks(before, ground, top_threshold)
  tops = find_tops(ground)
  summit = try tops.find_where(top => top.post == highest)
  prove every spot: Spot { ground.height(spot) <= ground.heights[highest] } by {
    ground_is_below_posts(ground, spot, ground.heights[highest])
  }

  Range { land: ground, tops, summit }
}

pub fn Range.highest(self) -> Top { @tops[@summit] }

pub fn Range.top_at(self, spot: Spot) -> Size? { @tops.find_where(top => top.spot == spot) }

// The tops that count as separate peaks, from the highest down.
pub fn Range.peaks(self) -> List<Size> {
  claim every id in result { id < @tops.size }
  claim every id, top in @tops { result.has(id) == (top.prominence > 300) }
  claim every i in 1..result.size { @tops[result[i - 1]].height > @tops[result[i]].height }

  // However you go, you can't get from a peak to higher ground without losing over 300 feet.
  claim every id in result { not leads_higher(@land, @tops[id].post, 300) }

  var peaks = List<Size>()
  for id, top in @tops {
    invariant every later, peak in peaks {
      peak < id and every earlier in 0..later { peaks[earlier] != peak }
    }

    if top.is_peak() { peaks.push(id) }
  }

  peaks.sort_by(id => -@tops[id].height)
  peaks
}

// No hill is counted twice: any walk from one peak to another goes over 300 feet below them both.
pub proof fn peaks_are_separate(range: Range, lower: Size, higher: Size) {
  require lower < range.tops.size and higher < range.tops.size and lower != higher
  require range.tops[lower].is_peak() and range.tops[lower].height <= range.tops[higher].height
  claim not connects(
    range.land,
    range.tops[lower].post,
    range.tops[higher].post,
    range.tops[lower].height - 300,
  )
}

fn highest_post(heights: [u16]) -> Size? {
  claim (result is none) == heights.is_empty()
  claim if result is some(post) {
    post < heights.size and every height in heights { height <= heights[post] }
  }

  heights.find(try heights.max())
}

fn find_tops(land: Land) -> List<Top> {
  claim every top in result { is_rightly_surveyed(land, top) }
  claim lists_all(land, result, land.heights.size)
  claim every j in 0..result.size {
    every i in 0..j { result[i].post < result[j].post }
  }

  var tops = List<Top>()
  for post, height in land.heights {
    if stands_out(land, post) {
      tops.push(Top { post, spot: land.spot_of(post), height, prominence: prominence(land, post) })
    }
  }

  tops
}

// Whether a post is prominent enough to be a top.
pub fn stands_out(land: Land, post: Size) -> Bool {
  require post < land.heights.size
  claim result == is_top(land, post)

  land.heights[post] > top_threshold and not finds_higher(land, post, top_threshold)
}
