// The geometry that the proofs in sight.stet rest on.
part of sight

proof fn stays_between_ends(share: Share, start: Int, end: Int) {
  require share.is_on_line()
  claim min(start, end) * share.whole <= share.of(start, end) <= max(start, end) * share.whole
}

// Along any line, a triangle's height changes evenly.
proof fn triangle_is_flat(land: Land, triangle: Triangle, from: Spot, to: Spot, share: Share) {
  require triangle.is_on(land)
  claim triangle.height(land, share.place(from, to))
    == share.of(triangle.height(land, place_of(from)), triangle.height(land, place_of(to)))
}

// The place is `between / scale` of the way from a spot to one that's next to it.
spec fn straddles(place: Place, before: Spot, after: Spot, between: Int) -> Bool {
  0 <= between < place.scale
    and 0 <= after.x - before.x <= min(between, 1)
    and 0 <= after.y - before.y <= min(between, 1)
    and place.x == before.x * place.scale + (if after.x > before.x { between } else { 0 })
    and place.y == before.y * place.scale + (if after.y > before.y { between } else { 0 })
}

// The two spots that `obstacle_at` looks at are either side of the line, and short of the target.
proof fn rounding_straddles(
  from: Spot,
  to: Spot,
  grain: Grain,
  share: Share,
  before: Spot,
  after: Spot,
  between: Int,
) {
  spec whole = share.whole
  spec place = share.place(from, to)

  require 0 < share.part < whole and whole == grain.span(from, to)
  require before.x == place.x / whole and before.y == place.y / whole
  require after.x == place.x.ceil_div(whole) and after.y == place.y.ceil_div(whole)
  require between == max(place.x % whole, place.y % whole)

  claim straddles(place, before, after, between)
  claim max(feet_apart(from, before), feet_apart(from, after)) < feet_apart(from, to)

  rounds_between_ends(share, from.x, to.x, before.x, after.x)
  rounds_between_ends(share, from.y, to.y, before.y, after.y)

  // Across the grain, the place is on a whole foot, which both spots share.
  (start, end) = (grain.offset(from), grain.offset(to))
  offset = if start < end { start + share.part } else { start - share.part }
  match grain {
    :north_south => division_is_unique(place.x, whole, offset, 0)
    :east_west => division_is_unique(place.y, whole, offset, 0)
    :diagonal => division_is_unique(place.x, whole, offset + before.y, place.y % whole)
  }
}

proof fn goes_whole_feet(share: Share, start: Int, end: Int) {
  require share.whole == (end - start).abs()
  claim share.of(start, end)
    == (if start < end { start + share.part } else { start - share.part }) * share.whole
}

proof fn rounds_between_ends(share: Share, start: Size, end: Size, down: Int, up: Int) {
  require share.is_on_line()

  spec exact = share.of(start, end)

  require down == exact / share.whole and up == exact.ceil_div(share.whole)

  spec rest = exact % share.whole
  claim exact == down * share.whole + rest and 0 <= rest < share.whole and exact >= 0
  claim up == down + min(rest, 1)
  claim min(start, end) <= down and up <= max(start, end)
}

// No edge passes between the two spots.
proof fn straddling_shares_triangles(
  triangle: Triangle,
  place: Place,
  before: Spot,
  after: Spot,
  between: Int,
) {
  require straddles(place, before, after, between)
  claim triangle.covers(place)
    == (triangle.covers(place_of(before)) and triangle.covers(place_of(after)))
}

// So the ground is straight from one to the other.
proof fn height_between(
  land: Land,
  triangle: Triangle,
  place: Place,
  before: Spot,
  after: Spot,
  between: Int,
) {
  require straddles(place, before, after, between)
    and triangle.is_on(land)
    and triangle.covers(place)

  spec share = Share { part: between, whole: place.scale }
  claim max(after.x, after.y) <= (land.side - 1) * spacing
  claim triangle.height(land, place)
    == share.of(land.exact_height(before), land.exact_height(after))

  straddling_shares_triangles(triangle, place, before, after, between)
  prove share.place(before, after) == place
  triangle_is_flat(land, triangle, before, after, share)

  // Both spots are on this triangle, so its height at the one is the ground's,
  ground_is_on_triangle(land, triangle, before)
  ground_is_on_triangle(land, triangle, after)  // and at the other too.
}

// And their heights alone say whether the line is blocked there.
proof fn blocked_between(
  land: Land,
  from: Spot,
  to: Spot,
  share: Share,
  before: Spot,
  after: Spot,
  between: Int,
) {
  spec place = share.place(from, to)

  require share.is_on_line() and straddles(place, before, after, between)

  spec ground = Share { part: between, whole: share.whole }.of(
    land.exact_height(before),
    land.exact_height(after),
  )
  spec is_above = max(after.x, after.y) <= (land.side - 1) * spacing
    and ground > share.of(eye_level(land, from), land.exact_height(to))
  claim is_blocked_at(land, from, to, share) == is_above

  prove every triangle: Triangle {
    if blocks(land, triangle, from, to, share) { is_above }
  } by {
    height_between(land, triangle, place, before, after, between)
  }

  if is_above {
    (column, row) = (min(before.x / spacing, land.side - 2), min(before.y / spacing, land.side - 2))
    is_north_east =
      before.x + after.x - 2 * column * spacing > before.y + after.y - 2 * row * spacing
    triangle = Triangle { column: u16(column), row: u16(row), is_north_east }
    straddling_shares_triangles(triangle, place, before, after, between)
    height_between(land, triangle, place, before, after, between)
  }
}

spec fn Share.is_up_to(self, other: Share) -> Bool { @part * other.whole <= other.part * @whole }

spec fn Share.is_between(self, one: Share, other: Share) -> Bool {
  @is_on_line()
    and one.is_on_line()
    and other.is_on_line()
    and ((one.is_up_to(self) and @is_up_to(other)) or (other.is_up_to(self) and @is_up_to(one)))
}

// Whatever changes evenly along the line can't pass a limit and then come back.
proof fn passes_once(early: Share, late: Share, start: Int, end: Int, limit: Int) {
  require early.is_on_line() and late.is_on_line() and early.is_up_to(late)

  spec first = early.of(start, end) - limit * early.whole
  spec second = late.of(start, end) - limit * late.whole
  claim if start <= end {
    (if first >= 0 { second >= 0 }) and (if first > 0 { second > 0 })
  } else {
    (if second >= 0 { first >= 0 }) and (if second > 0 { first > 0 })
  }

  prove second * early.whole - first * late.whole
    == (end - start) * (late.part * early.whole - early.part * late.whole)
}

// A strip is the ground between one line of edges and the next of that grain.
spec fn is_in_strip(from: Spot, to: Spot, grain: Grain, strip: Int, share: Share) -> Bool {
  strip * spacing * share.whole
    <= share.of(grain.offset(from), grain.offset(to))
    <= (strip + 1) * spacing * share.whole
}

spec fn strip_of(triangle: Triangle, grain: Grain) -> Int {
  match grain {
    :north_south => triangle.column
    :east_west => triangle.row
    :diagonal => triangle.column - triangle.row - if triangle.is_north_east { 0 } else { 1 }
  }
}

proof fn triangle_is_three_strips(triangle: Triangle, from: Spot, to: Spot, share: Share) {
  claim triangle.covers(share.place(from, to)) == every grain: Grain {
    is_in_strip(from, to, grain, strip_of(triangle, grain), share)
  }
}

spec fn is_end_or_crossing(from: Spot, to: Spot, share: Share) -> Bool {
  share.part == 0 or share.part == share.whole or any grain: Grain {
    share.whole == grain.span(from, to) and is_crossing(from, to, grain, share.part)
  }
}

// Where the line leaves a strip on its way to `goal`, or else `goal` itself.
spec fn stop_at_edge(from: Spot, to: Spot, grain: Grain, strip: Int, goal: Share) -> Share {
  opaque

  if is_in_strip(from, to, grain, strip, goal) { return goal }
  (start, end) = (grain.offset(from), grain.offset(to))
  edge = if goal.of(start, end) < strip * spacing * goal.whole { strip } else { strip + 1 }
  Share { part: (edge * spacing - start).abs(), whole: grain.span(from, to) }
}

proof fn stops_on_the_way(
  from: Spot,
  to: Spot,
  grain: Grain,
  strip: Int,
  inside: Share,
  goal: Share,
) {
  require inside.is_on_line() and is_in_strip(from, to, grain, strip, inside)
  require goal.is_on_line() and is_end_or_crossing(from, to, goal)

  spec stop = stop_at_edge(from, to, grain, strip, goal)
  claim stop.is_between(inside, goal)
  claim is_in_strip(from, to, grain, strip, stop)
  claim is_end_or_crossing(from, to, stop)

  if not is_in_strip(from, to, grain, strip, goal) {
    (start, end) = (grain.offset(from), grain.offset(to))
    stays_between_ends(inside, start, end)
    stays_between_ends(goal, start, end)
    edge = if goal.of(start, end) < strip * spacing * goal.whole { strip } else { strip + 1 }
    prove min(start, end) <= edge * spacing <= max(start, end)
    goes_whole_feet(stop, start, end)
    prove stop.of(start, end) == edge * spacing * stop.whole
  }
}

// Whatever changes evenly, and is on one side of a limit at two places, is on that side between
// them.
proof fn keeps_its_side(one: Share, middle: Share, other: Share, start: Int, end: Int, limit: Int) {
  require middle.is_between(one, other)

  spec (a, b, c) = (
    one.of(start, end) - limit * one.whole,
    middle.of(start, end) - limit * middle.whole,
    other.of(start, end) - limit * other.whole,
  )
  claim if a >= 0 and c >= 0 { b >= 0 }
  claim if a <= 0 and c <= 0 { b <= 0 }
  claim if a > 0 and c > 0 { b > 0 }

  if one.is_up_to(middle) and middle.is_up_to(other) {
    passes_once(one, middle, start, end, limit)
    passes_once(middle, other, start, end, limit)
  } else {
    passes_once(other, middle, start, end, limit)
    passes_once(middle, one, start, end, limit)
  }
}

proof fn stays_in_strip(
  from: Spot,
  to: Spot,
  grain: Grain,
  strip: Int,
  one: Share,
  middle: Share,
  other: Share,
) {
  require middle.is_between(one, other)
  require is_in_strip(from, to, grain, strip, one) and is_in_strip(from, to, grain, strip, other)
  claim is_in_strip(from, to, grain, strip, middle)

  keeps_its_side(one, middle, other, grain.offset(from), grain.offset(to), strip * spacing)
  keeps_its_side(one, middle, other, grain.offset(from), grain.offset(to), (strip + 1) * spacing)
}

proof fn ends_are_clear(land: Land, triangle: Triangle, from: Spot, to: Spot, share: Share) {
  require share.is_on_line() and blocks(land, triangle, from, to, share)
  claim 0 < share.part < share.whole

  if share.part == 0 {
    height_between(land, triangle, share.place(from, to), from, from, 0)
  }

  if share.part == share.whole {
    height_between(land, triangle, share.place(from, to), to, to, 0)
  }
}

// From a place where a triangle is above the line, follow the line the way that the triangle gains
// on it. The triangle is still above it at the edge where it leaves.
proof fn blocks_at_an_edge(land: Land, triangle: Triangle, from: Spot, to: Spot, inside: Share) {
  require inside.is_on_line() and blocks(land, triangle, from, to, inside)
  claim any grain: Grain { not clears_edges(land, from, to, grain) }

  // How far the triangle's plane is above each end of the line.
  near = triangle.height(land, place_of(from)) - eye_level(land, from)
  far = triangle.height(land, place_of(to)) - land.exact_height(to)
  triangle_is_flat(land, triangle, from, to, inside)
  stays_between_ends(inside, near, far)
  triangle_is_three_strips(triangle, from, to, inside)
  (column, row, slant) = (
    strip_of(triangle, :north_south),
    strip_of(triangle, :east_west),
    strip_of(triangle, :diagonal),
  )

  // Head for the end where it's further above, and stop short for each of the three strips.
  end = Share { part: if near > far { 0 } else { 1 }, whole: 1 }
  prove end.of(near, far) > 0
  first = stop_at_edge(from, to, :north_south, column, end)
  stops_on_the_way(from, to, :north_south, column, inside, end)
  keeps_its_side(inside, first, end, near, far, 0)

  second = stop_at_edge(from, to, :east_west, row, first)
  stops_on_the_way(from, to, :east_west, row, inside, first)
  keeps_its_side(inside, second, first, near, far, 0)
  stays_in_strip(from, to, :north_south, column, inside, second, first)

  last = stop_at_edge(from, to, :diagonal, slant, second)
  stops_on_the_way(from, to, :diagonal, slant, inside, second)
  keeps_its_side(inside, last, second, near, far, 0)
  stays_in_strip(from, to, :north_south, column, inside, last, second)
  stays_in_strip(from, to, :east_west, row, inside, last, second)

  triangle_is_three_strips(triangle, from, to, last)
  triangle_is_flat(land, triangle, from, to, last)
  prove last.of(near, far) > 0  // The triangle is still above the line there.
  ends_are_clear(land, triangle, from, to, last)
  prove is_blocked_at(land, from, to, last)
}

proof fn edges_are_enough(land: Land, from: Spot, to: Spot) {
  claim is_in_sight(land, from, to) == every grain: Grain { clears_edges(land, from, to, grain) }

  prove every share: Share {
    every triangle: Triangle {
      if share.is_on_line() and blocks(land, triangle, from, to, share) {
        any grain: Grain { not clears_edges(land, from, to, grain) }
      }
    }
  } by {
    blocks_at_an_edge(land, triangle, from, to, share)
  }
}
