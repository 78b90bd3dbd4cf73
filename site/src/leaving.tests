import test_tabs { BrowserTab, wait }
import ./island/geology { Geology }
import ./outing { FourHills, finish, set_out, watch }

with test_tabs, Geology = FourHills {}

// She has come on from island 5, so Back leads there.
fn on_second_island() -> BrowserTab {
  tab = set_out()
  finish(tab)
  tab.click("Another island")
  wait(1s)
  tab
}

test "Back asks before it throws away a day with a cairn, and saying no keeps the day" {
  set_time_limit(3m)
  tab = on_second_island()
  address = tab.address()
  tab.press("c")
  tab.back()
  wait(1s)
  expect watch(tab)[0] == "08:40" and tab.address() == address
  expect tab.browser_messages() == ["Leave this island? Your day isn't saved."]
}

test "each way of leaving asks just while there's a day to lose" {
  set_time_limit(3m)
  (progress, has_a_day_to_lose) =
    each(("none", false), ("a walk", true), ("a cairn", true), ("finished", false))
  way = each("back", "reload")
  tab = on_second_island()
  if progress == "a walk" {
    tab.click("Walk")
    wait(1s)
    tab.press("n")
  } else if progress != "none" {
    tab.press("c")
  }

  if progress == "finished" { finish(tab) }
  if way == "back" { tab.back() } else { tab.reload() }
  wait(1s)
  expect tab.browser_messages().size == if has_a_day_to_lose { 1 } else { 0 }
}
