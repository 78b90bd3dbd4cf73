import test_tabs { wait }
import ../island/geology { Geology }
import ../outing { FourHills, altimeter, report, set_out, walk_on, watch }

with test_tabs, Geology = FourHills {}

const field = "What's this peak called?"
const advice = "Raise the level from it to measure the tops in sight."

test "a cairn on a shoulder takes ten minutes, once, and can't be named" {
  set_time_limit(3m)
  tab = set_out()
  walk_on(tab)
  tab.click("Cairn")
  expect tab.is_visible("You build a cairn. {advice}") and not tab.is_visible(field)
  tab.press("c")
  expect tab.is_visible("There's a cairn here already.") and watch(tab)[0] == "08:59"
}

test "a peak is named at its cairn, and renaming it is free" {
  set_time_limit(3m)
  tab = set_out()
  walk_on(tab, times: 2)

  // She has gone 2,200 feet along, 950 up and 150 down, which takes 49.8 minutes.
  tab.click("Build a cairn, 10 min")
  expect watch(tab)[0] == "09:29" and tab.value(field) == "Ben Nearly" and tab.is_visible(advice)
  tab.type(field, "   ")
  expect tab.is_disabled("Name it")

  // The game's keys are only letters here.
  for key in ["w", "l", "c"] { tab.press_in(field, key) }
  wait(1s)
  tab.press("enter")
  expect report(tab)[0] == "wlc is a true peak" and altimeter(tab)[0] == "1,000 ft"

  tab.press("c")
  expect tab.value(field) == "wlc"
  tab.type(field, "Half typed")
  tab.press("escape")
  expect report(tab)[0] == "wlc is a true peak"

  tab.click("Rename")
  tab.type(field, "Sgùrr <b>Mòr")
  tab.click("Name it")
  expect report(tab)[0] == "Sgùrr <b>Mòr is a true peak" and watch(tab)[0] == "09:29"
}

test "holding C a moment too long doesn't type over the peak's name" {
  set_time_limit(3m)
  tab = set_out()
  walk_on(tab, times: 2)
  tab.key_down("c")
  tab.key_repeat("c")
  tab.key_up("c")
  expect tab.value(field) == "Ben Nearly"
}

test "no key that's still down as the dialog opens acts in it, but one that's held there repeats" {
  set_time_limit(3m)
  tab = set_out()
  walk_on(tab, times: 2)
  for key in ["enter", "space", "a", "c"] {
    tab.key_down(key)
    if not tab.is_visible(field) { tab.press("c") }
    tab.key_repeat(key)
    tab.key_up(key)
    expect tab.value(field) == "Ben Nearly"
    tab.press("escape")
  }

  tab.press("c")
  tab.key_down("o")
  tab.key_repeat("o")
  tab.key_up("o")
  expect tab.value(field) == "oo"
}
