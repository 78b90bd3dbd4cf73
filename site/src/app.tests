import test_tabs { BrowserTab, css, open_tab, wait }
import ./island/island { generate }
import ./outing { finish, ink_at, report }
import ./rules/compass { turn_between }

test "a generated island opens on hills under a blue sky" with test_tabs {
  set_time_limit(120s)
  tab = open_tab("/?island=1")
  tab.resize(800, 600)
  wait(300ms)
  tab.click("Set out")
  island = generate(1)
  expect tab.texts(css(".altimeter strong")) == ["{island.range.land.height(island.start)} ft"]

  // A cloud may cover any one pixel.
  expect blue_pixels(tab, 50.0) >= 5 and blue_pixels(tab, 450.0) == 0
}

// Of ten across a row.
fn blue_pixels(tab: BrowserTab, y: F64) -> Int {
  row = List.filled_by(10, n => tab.color_at(css("#landscape"), F64(40 + 80 * n), y))
  row.count(color => color.b > color.g + 30)
}

test "the card reads a peak in plain view of the landing" with test_tabs {
  set_time_limit(3m)
  tab = open_tab("/?island=139")
  tab.resize(800, 600)
  tab.set_frame_rate(4)
  wait(1s)
  tab.click("Set out")

  // She drags the view round to 23.6 degrees. At this size, it moves 414.7 pixels for 45.
  tab.point_at(css(".stage"), 400.0, 250.0)
  tab.pointer_down()
  tab.point_at(
    css(".stage"),
    400.0 - turn_between(generate(139).bearing, 23.6) * 414.7 / 45.0,
    250.0,
  )
  tab.pointer_up()
  tab.press("l")
  expect report(tab) == ["Top 1 stands above you", "It could be the highest."]
}

test "on a phone, no label runs off the top of the closing panorama" with test_tabs {
  set_time_limit(3m)
  tab = open_tab("/?island=20828")
  tab.resize(360, 640)
  tab.set_frame_rate(4)
  wait(1s)
  tab.click("Set out")
  finish(tab)
  wait(5s)

  // The summit's label is in its place, and no label or stalk reaches the top row.
  expect ink_at(tab, 208.0, 79.0) != "none"
  expect List.filled_by(360, x => ink_at(tab, F64(x), 0.0)).count(ink => ink != "none") == 0
}

test "on a phone, all nine of island 7's labels are within the closing panorama" with test_tabs {
  set_time_limit(3m)
  tab = open_tab("/?island=7")
  tab.resize(360, 640)
  tab.set_frame_rate(4)
  wait(1s)
  tab.click("Set out")
  finish(tab)
  wait(5s)

  // These are the labels' middles, by rank. The corners of a box that's too wide for the prominence
  // alone are all inked.
  for (x, y) in [
    (296.0, 87.0), (157.0, 87.0), (198.0, 61.0), (60.0, 61.0), (255.0, 35.0),
    (306.0, 113.0), (243.0, 139.0), (112.0, 35.0), (53.0, 113.0),
  ] {
    for (across, down) in [(-46.0, -9.0), (46.0, -9.0), (-46.0, 9.0), (46.0, 9.0)] {
      expect ink_at(tab, x + across, y + down) != "none"
    }
  }
}
