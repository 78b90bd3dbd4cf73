import test_tabs { css, wait }
import ../island/geology { Geology }
import ../island/island { generate }
import ../outing { FourHills, finish, ink_at, set_out, walk_on }
import ../rules/samples { along_ridge, ridge, surveyed }
import ./ink { amber, chalk }

with test_tabs, Geology = FourHills {}

test "each peak's bar runs from its top down to its col" {
  set_time_limit(3m)
  tab = set_out()
  finish(tab)
  wait(5s)

  // The view is 416 pixels wide, from 10,632 feet off the point that's midway between the end
  // peaks.
  for (x, col, color) in [(66.0, 340.0, chalk), (184.0, 377.0, amber), (339.0, 342.0, chalk)] {
    expect ink_at(tab, x, col - 5.0) == color
    expect ink_at(tab, x + 4.0, col) != "none" and ink_at(tab, x, col + 4.0) == "none"
  }
}

test "choosing a peak raises the sea to the foot of its bar" {
  set_time_limit(3m)
  tab = set_out()
  tab.set_reduced_motion(true)
  finish(tab)
  tab.click(css("td button", text: "3rd Unsighted"))
  wait(3s)

  // The peak is in the middle, 12,600 feet away, where its 500 feet of prominence take 25 pixels.
  expect ink_at(tab, 208.0, 321.0) == amber and ink_at(tab, 208.0, 328.0) == "none"

  // Its new shore is 863 feet nearer, at row 343. The old one was at row 382.
  (dry, drowned) =
    (tab.color_at(css("#landscape"), 208.0, 339.0), tab.color_at(css("#landscape"), 208.0, 347.0))
  expect dry.r > dry.b and drowned.b > drowned.r
}

test "a label gives the peak's rank and prominence, and its name where there's room" {
  var day = Day(Frozen.of(surveyed(ridge([900, 400, 2000]))), along_ridge(0))
  day.build_cairn(0.0)
  day.name_peak("Ben Nearly")
  expect label(day, day.range.tops[0], 2, 1000.0, :feet) == ["Ben Nearly", "2nd  ↓ 500 ft"]
  expect label(day, day.range.tops[1], 1, 1000.0, :feet) == ["1st  ↓ 2,001 ft"]
  expect label(day, day.range.tops[0], 2, 390.0, :feet) == ["2nd  ↓ 500 ft"]
  expect label(day, day.range.tops[0], 2, 1000.0, :metres) == ["Ben Nearly", "2nd  ↓ 152 m"]
}

test "on a phone, each of island 7's nine labels has its rank and its prominence" {
  set_time_limit(3m)
  island = generate(7)
  day = Day(Frozen.of(island.range), island.start)
  var labels = List<Text>()
  for i, id in day.range.peaks() {
    labels.append(label(day, day.range.tops[id], i + 1, 360.0, :feet))
  }

  expect labels == [
    "1st  ↓ 2,716 ft", "2nd  ↓ 732 ft", "3rd  ↓ 477 ft", "4th  ↓ 1,222 ft", "5th  ↓ 362 ft",
    "6th  ↓ 476 ft", "7th  ↓ 414 ft", "8th  ↓ 427 ft", "9th  ↓ 359 ft",
  ]

  labels.clear()
  for i, id in day.range.peaks() {
    labels.append(label(day, day.range.tops[id], i + 1, 360.0, :metres))
  }

  expect labels == [
    "1st  ↓ 828 m", "2nd  ↓ 223 m", "3rd  ↓ 145 m", "4th  ↓ 372 m", "5th  ↓ 110 m",
    "6th  ↓ 145 m", "7th  ↓ 126 m", "8th  ↓ 130 m", "9th  ↓ 109 m",
  ]
}

test "her route is drawn as far as she went" {
  set_time_limit(3m)
  tab = set_out()
  walk_on(tab, times: 2)
  finish(tab)
  wait(5s)

  // These are on the ridge, 400 feet before the peak where she finished and 400 feet after it.
  expect ink_at(tab, 42.0, 331.0) == route_red and ink_at(tab, 89.0, 331.0) == "none"
}
