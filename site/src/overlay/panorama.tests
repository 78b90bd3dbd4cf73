import test_tabs { BrowserTab, css, wait }
import ../island/geology { Geology }
import ../outing {
  FourHills, drag, finish, ink_at, open_on_phone, set_out, sweep, walk_on, walk_to_first_row,
}
import ./ink { amber, chalk }
import ./peak_labels { arrived, closing_camera, day_on, tips_of }

with test_tabs

test "each peak's bar runs from its top down to its col" with Geology = FourHills {} {
  set_time_limit(3m)
  tab = set_out()
  finish(tab)
  wait(5s)

  // The view is 416 pixels wide, from 10,632 feet off the point that's midway between the end
  // peaks.
  for (x, col, color) in [(66.0, 340.0, chalk), (184.0, 377.0, amber), (339.0, 342.0, chalk)] {
    expect ink_at(tab, x, col - 5.0) == color
    expect ink_at(tab, x + 4.0, col) != "none" and ink_at(tab, x, col + 4.0) == "none"
  }
}

test "choosing a peak raises the sea to the foot of its bar" with Geology = FourHills {} {
  set_time_limit(3m)
  tab = set_out()
  tab.set_reduced_motion(true)
  finish(tab)
  tab.click(css("td button", text: "3rd Unsighted"))
  wait(3s)

  // The peak is in the middle, 12,600 feet away, where its 500 feet of prominence take 25 pixels.
  expect ink_at(tab, 208.0, 321.0) == amber and ink_at(tab, 208.0, 328.0) == "none"

  // Its new shore is 863 feet nearer, at row 343. The old one was at row 382.
  (dry, drowned) =
    (tab.color_at(css("#landscape"), 208.0, 339.0), tab.color_at(css("#landscape"), 208.0, 347.0))
  expect dry.r > dry.b and drowned.b > drowned.r
}

test "her route is drawn as far as she went" with Geology = FourHills {} {
  set_time_limit(3m)
  tab = set_out()
  walk_on(tab, times: 2)
  finish(tab)
  wait(5s)

  // These are on the ridge, 400 feet before the peak where she finished and 400 feet after it.
  expect ink_at(tab, 42.0, 331.0) == route_red and ink_at(tab, 89.0, 331.0) == "none"
}

test "on a phone, no label runs off the top of the closing panorama" {
  set_time_limit(3m)
  tab = set_out(island: 20_828, width: 360, height: 640)
  finish(tab)
  wait(5s)

  // The summit's label is in its place, and no label or stalk reaches the top row.
  expect ink_at(tab, 208.0, 79.0) != "none"
  expect List.filled_by(360, x => ink_at(tab, F64(x), 0.0)).count(ink => ink != "none") == 0
}

test "from island 7's summit on a phone, all nine labels are in the view, and clear of every tip" {
  set_time_limit(5m)
  tab = set_out(island: 7, width: 360, height: 640)
  for _ in 0..2 {
    tab.press("c")
    if tab.is_visible("Name it") { tab.click("Name it") }
    sweep(tab)
    tab.press("n")
    walk_to_first_row(tab)
  }

  finish(tab)
  wait(5s)
  expect tab.is_visible("The true summit")

  // These go by rank. Each label's middle is at one of `middles` across, and one of `rows` down.
  rows = [50.0, 13.0, 50.0, 50.0, 13.0, 87.0, 87.0, 87.0, 13.0]
  tips = [
    (296.0, 142.0), (157.0, 124.0), (198.0, 140.0), (57.0, 134.0), (255.0, 127.0),
    (323.0, 160.0), (243.0, 163.0), (112.0, 173.0), (33.0, 170.0),
  ]
  for (units, middles) in [
    ("Feet", [300.0, 163.0, 186.0, 60.0, 273.0, 307.0, 198.0, 90.0, 53.0]),
    ("Metres", [307.0, 166.0, 197.0, 57.0, 278.0, 306.0, 196.0, 85.0, 54.0]),
  ] {
    tab.click(units)
    wait(1s)
    for rank, (x, y) in tips {
      // The corners of a box that's too wide for the prominence alone are all inked.
      for (across, down) in [(-46.0, -9.0), (46.0, -9.0), (-46.0, 9.0), (46.0, 9.0)] {
        expect ink_at(tab, middles[rank] + across, rows[rank] + down) != "none"
      }

      // Nothing dims the tip, and its stalk ends in a dot on its own label.
      color = if rank == 0 { amber } else { chalk }
      expect ink_at(tab, x, y) == color and ink_at(tab, x, rows[rank] + 12.0) == color
    }
  }
}

fn expect_tips_drawn(tab: BrowserTab, tips: [Projected]) {
  for rank, tip in tips {
    expect ink_at(tab, tip.x, tip.y + 1.0) == if rank == 0 { amber } else { chalk }
  }
}

test "on a phone, no label dims a tip on island 20836, 20831 or 7" {
  set_time_limit(5m)
  (seed, width, height) = each((20_836, 360, 640), (20_831, 360, 640), (7, 320, 568))
  tab = open_on_phone(seed, width, height)
  tab.set_reduced_motion(true)
  for button in ["Set out", "Cairn"] { tab.tap(button) }

  // The cairn's notice would lie across the range.
  expect tab.is_visible(css(".toast"))
  finish(tab)
  wait(1s)
  expect not tab.is_visible(css(".toast"))
  (day, stage) = (day_on(seed), tab.bounding_box(css(".stage")))

  // Each of these needs five rows of labels, which take 149 pixels of sky.
  tips = tips_of(day, closing_camera(arrived(day), stage.width, stage.height.round(), 149.0))
  for units in ["Feet", "Metres"] {
    tab.tap(units)
    wait(1s)
    expect_tips_drawn(tab, tips)
  }
}

test "holding an arrow key turns the panorama, and changes none of the words beside it" {
  set_time_limit(3m)
  tab = set_out(island: 7)
  finish(tab)
  wait(5s)
  words_before = tab.texts(css("aside"))
  tab.key_down("right")
  wait(1s)
  tab.key_up("right")
  expect tab.texts(css("aside")) == words_before

  // It turns 50 degrees a second, but for three quarters of that in the first of these four frames.
  day = day_on(7)
  var flight = arrived(day)
  flight.circle(-46.875)
  expect_tips_drawn(tab, tips_of(day, closing_camera(flight, 416.0, 600.0, 0.0)))
}

test "a drag turns the panorama no faster for the range's having shrunk" {
  set_time_limit(3m)
  tab = open_on_phone(7, 320, 568)
  tab.set_reduced_motion(true)
  tab.tap("Set out")
  finish(tab)
  wait(1s)
  drag(tab, 120.0)
  wait(1s)

  // At its full size, this view has 480 pixels to a radian, and it turns four times as far as a
  // drag.
  day = day_on(7)
  var flight = arrived(day)
  flight.circle(1.0.to_degrees())
  camera = closing_camera(flight, 320.0, 256.0, 149.0)
  expect camera.focal < 440.0
  expect_tips_drawn(tab, tips_of(day, camera))
}
