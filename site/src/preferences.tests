import test_tabs { css, open_tab, wait }
import ./island/geology { Geology }
import ./outing { FourHills, altimeter, switch_to, finish, set_out, watch }

with test_tabs, Geology = FourHills {}

test "her choice outlasts a reload and goes to another island, but her day isn't saved" {
  set_time_limit(3m)
  tab = set_out()
  tab.press("c")
  expect tab.stored_keys(:local) == []
  switch_to(tab, "Metres")
  tab.reload()
  wait(1s)
  tab.click("Set out")
  expect altimeter(tab)[0] == "61 m" and watch(tab)[0] == "08:30"
  finish(tab)
  tab.click("Another island")
  wait(1s)
  expect altimeter(tab)[0] == "61 m" and tab.stored_keys(:local) == ["units"]

  switch_to(tab, "Feet")
  tab.reload()
  wait(1s)
  tab.click("Set out")
  expect altimeter(tab)[0] == "200 ft"
}

test "if the browser can't save her choice, it still holds until she reloads" {
  set_time_limit(3m)
  tab = set_out()
  tab.set_storage_full(true)
  before = tab.screen()
  switch_to(tab, "Metres")
  wait(1s)
  expect tab.screen() == before.replace("200 ft", "61 m")
  finish(tab)
  tab.click("Another island")
  wait(1s)
  expect altimeter(tab)[0] == "61 m" and tab.stored_keys(:local) == []
  switch_to(tab, "Feet")
  expect altimeter(tab)[0] == "200 ft"
}

test "a saved choice that can't be read counts as Feet, and she can choose again" {
  set_time_limit(3m)
  tab = set_out()
  tab.store(:local, "units", `"cubits"`)
  tab.reload()
  wait(1s)
  tab.click("Set out")
  expect altimeter(tab)[0] == "200 ft"
  switch_to(tab, "Metres")
  expect altimeter(tab)[0] == "61 m"
}

test "two tabs share the latest choice, and each keeps its own day" {
  set_time_limit(3m)
  (first, second) = (set_out(), set_out())
  first.press("c")
  switch_to(second, "Metres")
  wait(1s)
  expect altimeter(first)[0] == "61 m" and watch(first)[0] == "08:40"
  switch_to(first, "Feet")
  wait(1s)
  expect altimeter(second)[0] == "200 ft" and watch(second)[0] == "08:30"
}
