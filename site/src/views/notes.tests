import test_tabs { css, wait }
import ../island/geology { Geology }
import ../outing { FourHills, altimeter, set_out, walk_on, watch }

with test_tabs, Geology = FourHills {}

test "the notebook has what she has learned, and nothing about the tops that she hasn't seen" {
  set_time_limit(3m)
  tab = set_out()
  tab.click("Notes")
  expect tab.is_visible("Tops are noted here as you sight or climb them.")
  tab.click("Close")
  walk_on(tab)
  tab.press("l")
  tab.press("n")
  expect tab.texts(css("dialog td"))
    == ["Top 2", "At least 601 ft", "Could be", "Top 1", "600 ft, climbed", "No"]
  expect tab.has_text(css("dialog"), "ground that reaches 601 ft")
}

test "opening the notebook stops her, and a key that's let go meanwhile doesn't stick" {
  set_time_limit(3m)
  tab = set_out()
  tab.click("Walk")
  wait(2s)
  tab.key_down("left")
  tab.press("n")
  tab.key_up("left")
  wait(2s)
  tab.press("escape")
  expect watch(tab)[0] == "08:32" and altimeter(tab)[1] == "Facing E"
}
