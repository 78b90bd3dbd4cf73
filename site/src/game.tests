import test_tabs { css, open_blank_tab, wait }
import ./outing { FourHills }

with test_tabs, Geology = FourHills {}

// A test's clock starts at 09:00 UTC on 1 March 2027, when it's still 28 February in Honolulu.
test "an address that names no island opens the day's, which is the same in every time zone" {
  set_time_limit(3m)
  tab = open_blank_tab()
  tab.set_time_zone(each("UTC", "Pacific/Honolulu"))
  tab.set_frame_rate(4)
  tab.visit(each("/", "/?island=0", "/?island=ben"))
  wait(1s)
  expect tab.texts(css("dialog a")) == ["Island 20879"]
}
