import test_tabs { css, wait }
import ../island/geology { Geology }
import ../outing { FourHills, altimeter, report, set_out, turn_about, walk_on, watch }

with test_tabs, Geology = FourHills {}

test "the notebook has what she has learned, and nothing about the tops that she hasn't seen" {
  set_time_limit(3m)
  tab = set_out()
  tab.click("Notes")
  expect tab.is_visible("Tops are noted here as you sight or climb them.")
  tab.click("Close")
  walk_on(tab)
  tab.press("l")
  tab.press("n")
  expect tab.texts(css("dialog td"))
    == ["Top 2", "At least 601 ft", "Could be", "Top 1", "600 ft, climbed", "No"]
  expect tab.has_text(css("dialog"), "ground that reaches 601 ft")
}

test "without the level, a shoulder that she has reached is ruled out, and a peak could be highest" {
  set_time_limit(3m)
  tab = set_out()
  walk_on(tab)
  tab.press("n")
  expect tab.texts(css("dialog td")) == ["Top 1", "600 ft, climbed", "No"]
  expect tab.has_text(css("dialog"), "ground that reaches 601 ft")

  tab.click("Close")
  walk_on(tab)
  tab.press("n")
  expect tab.texts(css("dialog td"))
    == ["Top 2", "1,000 ft, climbed", "Could be", "Top 1", "600 ft, climbed", "No"]
  expect tab.has_text(css("dialog"), "ground that reaches 1,000 ft")
}

test "opening the notebook stops her, and a key that's let go meanwhile doesn't stick" {
  set_time_limit(3m)
  tab = set_out()
  tab.click("Walk")
  wait(2s)
  tab.key_down("left")
  tab.press("n")
  tab.key_up("left")
  wait(2s)
  tab.press("escape")
  expect watch(tab)[0] == "08:32" and altimeter(tab)[1] == "Facing E"
}

test "a full sweep from a peak notes the tops in sight, and rules out any peak but the summit" {
  set_time_limit(3m)
  (legs, height, noted, advice) = each(
    (2, "At least 1,001 ft", 3, "But you know of higher ground."),
    (3, "1,301 ft, climbed", 4, "Is it the highest? Sweep the level all the way round."),
  )
  tab = set_out()
  walk_on(tab, times: legs)

  // She first turns away from the row of hills, so the tops are only passed in the middle of a
  // drag.
  tab.key_down("left")
  wait(1s)
  tab.key_up("left")
  tab.press("l")
  for _ in 0..2 { turn_about(tab) }
  tab.press("l")
  expect report(tab)[1] == advice
  tab.press("n")
  cells = tab.texts(css("dialog td"))
  expect cells[..3] == ["Top 3", height, "Could be"]
  expect cells.size == 3 * noted and cells.count(cell => cell == "No") == noted - 1
}
