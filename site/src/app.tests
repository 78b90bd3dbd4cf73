import test_tabs { BrowserTab, css }
import ./island/island { generate }
import ./outing { FourHills, report, set_out, turn }
import ./rules/compass { turn_between }

with test_tabs

test "a generated island opens on hills under a blue sky" {
  set_time_limit(120s)
  tab = set_out(island: 1)
  island = generate(1)
  expect tab.texts(css(".altimeter strong")) == ["{island.range.land.height(island.start)} ft"]

  // A cloud may cover any one pixel.
  expect blue_pixels(tab, 50.0) >= 5 and blue_pixels(tab, 450.0) == 0
}

// Of ten across a row.
fn blue_pixels(tab: BrowserTab, y: F64) -> Int {
  row = List.filled_by(10, n => tab.color_at(css("#landscape"), F64(40 + 80 * n), y))
  row.count(color => color.b > color.g + 30)
}

test "the card reads a peak in plain view of the landing" {
  set_time_limit(3m)
  tab = set_out(island: 139)
  turn(tab, turn_between(generate(139).bearing, 23.6))
  tab.press("l")
  expect report(tab) == ["Top 1 stands above you", "It could be the highest."]
}

test "pressing things at random breaks nothing" with Geology = FourHills {} {
  set_time_limit(3m)
  set_out().run_random_steps(60)
}
