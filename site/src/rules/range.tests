import ./samples { along_ridge, island, ridge, surveyed }

test "a top is a peak only if its prominence passes the threshold" {
  range = surveyed(ridge([800, 500, 2000, 500, 801, 100, 140, 100, 141]))
  expect range.tops.map(top => (top.height, top.prominence))
    == [(800, 300), (2001, 2001), (801, 301), (141, 41)]
  expect range.peaks() == [1, 2]
  expect range.top_at(along_ridge(4)) == 2
  expect range.top_at(along_ridge(6)) is none
}

test "a tie for the highest is settled for the later top" {
  range = surveyed(ridge([900, 100, 900]))
  expect range.tops.map(top => (top.height, top.prominence)) == [(900, 800), (902, 902)]
}

test "twins with a dip of a foot between them are one peak" {
  range = surveyed(ridge([900, 899, 900, 100, 2000]))
  expect range.tops.map(top => (top.height, top.prominence)) == [(901, 801), (2001, 2001)]
}

test "of twins with a shallow col between them, one is the other's shoulder" {
  range = surveyed(ridge([900, 600, 900, 100, 2000]))
  expect range.tops.map(top => (top.height, top.prominence))
    == [(900, 300), (901, 801), (2001, 2001)]
  expect range.peaks() == [2, 1]
}

test "a twin that's raised doesn't tie with the summit" {
  range = surveyed(ridge([900, 100, 900, 100, 901]))
  expect range.tops.map(top => top.height) == [900, 901, 903] and range.summit == 2
}

test "a lower plateau is one top" {
  range = surveyed(island([[500, 500, 500, 10, 2000], [500, 500, 500], [500, 500, 500]]))
  expect range.tops.map(top => top.height) == [2001, 508]
}

test "a level plateau has just one summit" {
  expect surveyed(island([[500, 500], [500, 500]])).tops.size == 1
}

test "land that's too low for a peak isn't a range" {
  expect Range.survey(ridge([300, 10, 250])) is none
  expect Range.survey(island([])) is none
}
