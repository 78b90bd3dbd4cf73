import test_tabs { css }
import ../island/geology { Geology }
import ../outing { FourHills, set_out, spend_daylight, walk_for_a_frame, watch }

with test_tabs, Geology = FourHills {}

// A test can't read a color outside a canvas. instruments.css makes the class `late` reddish.
test "the watch warns her in the last hour, and not before" {
  set_time_limit(3m)
  tab = set_out()
  spend_daylight(tab, 40)
  walk_for_a_frame(tab)
  expect watch(tab) == ["15:24", "Dark in 1 h 06 min"] and not tab.is_visible(css(".late small"))
  tab.press("c")
  expect watch(tab) == ["15:34", "Dark in 56 min"] and tab.is_visible(css(".late small"))
}
