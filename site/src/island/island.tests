test "an island has peaks and shoulders, no twins, sea all round and a low, dry start" {
  set_time_limit(120s)
  island = generate(each(1, 2, 3, 999_999))
  (land, tops) = (island.range.land, island.range.tops)
  expect island.range.peaks().size >= 6
  expect tops.count(top => not top.is_peak()) >= 10
  expect Set.of(tops.map(top => top.height)).size == tops.size
  expect 0 < land.height(island.start) < 600
  side = land.side
  expect side == island_side
  for i in 0..side {
    expect [i, i * side, i * side + side - 1, side * (side - 1) + i].all(
      rim => land.heights[rim] == 0
    )
  }
}

test "a number always makes the same island, and another number a different one" {
  set_time_limit(120s)
  expect raise_land(7) == raise_land(7)
  expect raise_land(7).land != raise_land(8).land
}

// Players pass these numbers to each other. On both islands, two peaks tie before the survey.
test "a number makes the island that it always has, with the same summit" {
  set_time_limit(120s)
  (seed, total, summit) =
    each((43, 141_981_312, (74_056, 2833)), (147, 120_461_688, (105_601, 2645)))
  range = generate(seed).range
  expect range.land.heights.sum(height => Int(height)) == total
  expect range.highest().post == summit.0 and range.highest().height == summit.1
}
