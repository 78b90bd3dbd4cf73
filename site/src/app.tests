import test_tabs { BrowserTab, css, open_tab, wait }
import ./island/island { generate }

test "a generated island opens on hills under a blue sky" with test_tabs {
  set_time_limit(120s)
  tab = open_tab("/?island=1")
  tab.resize(800, 600)
  wait(300ms)
  tab.click("Set out")
  island = generate(1)
  expect tab.texts(css(".altimeter strong")) == ["{island.range.land.height(island.start)} ft"]

  // A cloud may cover any one pixel.
  expect blue_pixels(tab, 50.0) >= 5 and blue_pixels(tab, 450.0) == 0
}

// Of ten across a row.
fn blue_pixels(tab: BrowserTab, y: F64) -> Int {
  row = List.filled_by(10, n => tab.color_at(css("#landscape"), F64(40 + 80 * n), y))
  row.count(color => color.b > color.g + 30)
}
