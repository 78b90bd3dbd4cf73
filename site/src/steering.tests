import test_tabs { BrowserTab, css, wait }
import ./island/geology { Geology }
import ./outing { FourHills, altimeter, drag, ink_at, set_out, turn, turn_about, walk_on, watch }

with test_tabs, Geology = FourHills {}

test "holding a key walks her to the first top, and no further" {
  set_time_limit(3m)
  tab = set_out()
  expect watch(tab) == ["08:30", "Dark in 8 h 00 min"]
  expect altimeter(tab) == ["200 ft", "Facing E"]
  tab.key_down("up")
  wait(15s)
  tab.key_repeat("up")
  wait(2s)

  // That's 800 feet along at 130 a minute, and 400 up at 30 a minute.
  expect watch(tab) == ["08:49", "Dark in 7 h 41 min"]
  expect altimeter(tab) == ["600 ft", "Facing E"]
}

test "she stops when the key is let go, and so does the clock" {
  set_time_limit(3m)
  tab = set_out()
  tab.key_down("w")
  wait(2s)
  tab.key_up("w")
  wait(5s)
  expect watch(tab)[0] == "08:32"
}

test "a key that's held while the window loses the focus is let go" {
  set_time_limit(3m)
  tab = set_out()
  tab.key_down("up")
  wait(2s)
  tab.hide()
  tab.show()
  wait(5s)
  expect watch(tab)[0] == "08:32"
}

test "the keys and a drag both turn her" {
  set_time_limit(3m)
  tab = set_out()
  tab.key_down("left")
  wait(1250ms)
  tab.key_up("left")
  expect altimeter(tab)[1] == "Facing N"
  turn(tab, -45.0)

  // Once the button is up, the pointer turns nothing.
  tab.point_at(css(".stage"), 100.0, 250.0)
  expect altimeter(tab)[1] == "Facing NW"
}

// The rows that have ink, of every fourth, down a line just beside the middle of the view.
fn inked_rows(tab: BrowserTab, height: Int) -> List<Int> {
  wait(3s)
  List
    .filled_by(height / 4, n => 4 * n)
    .filter(y => y > 40 and ink_at(tab, 412.0, F64(y)) != "none")
}

test "in a low window, the keys can look down to a cairn on the slope below her" {
  set_time_limit(3m)
  tab = set_out()
  tab.press("c")
  walk_on(tab)
  turn_about(tab)
  tab.resize(800, 280)
  expect inked_rows(tab, 280) == []
  for _ in 0..3 { tab.press("PageDown") }
  expect inked_rows(tab, 280) != []
}

test "whichever way a drag tilts the view, the keys can put a label in the same place" {
  set_time_limit(3m)

  // At this size, each press is a drag of 52.8 pixels.
  (key, pixels) = each(("PageUp", 105.6), ("PageDown", -105.6))
  tab = set_out()
  for _ in 0..2 { tab.press("l") }
  at_rest = inked_rows(tab, 600)
  for _ in 0..2 { tab.press(key) }
  by_keys = inked_rows(tab, 600)

  // Raising the level brings her head back.
  tab.press("l")
  wait(3s)
  tab.press("l")
  expect inked_rows(tab, 600) == at_rest
  drag(tab, 0.0, down: pixels)
  expect by_keys == inked_rows(tab, 600) and by_keys != at_rest and by_keys != []
}
