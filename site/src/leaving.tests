import test_tabs { BrowserTab, wait }
import ./island/geology { Geology }
import ./outing { FourHills, finish, set_out, watch }

with test_tabs, Geology = FourHills {}

// She has come on from island 5, so Back leads there.
fn on_second_island() -> BrowserTab {
  tab = set_out()
  finish(tab)
  tab.click("Another island")
  wait(1s)
  tab
}

test "Back asks before it throws away a day with a cairn, and saying no keeps the day" {
  set_time_limit(3m)
  tab = on_second_island()
  address = tab.address()
  tab.press("c")
  tab.back()
  wait(1s)
  expect watch(tab)[0] == "08:40" and tab.address() == address
  expect tab.browser_messages() == ["Leave this island? Your day isn't saved."]
}
