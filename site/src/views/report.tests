import test_tabs { css, wait }
import ../island/geology { Geology }
import ../outing {
  FourHills, Ridge, altimeter, ink_at, report, set_out, turn, turn_about, wait_for_halt, walk_on,
}
import ../overlay/ink { amber }

with test_tabs, Geology = FourHills {}

test "the first top is a shoulder, and only from there does the level show the next" {
  set_time_limit(3m)
  tab = set_out()
  tab.press("l")
  expect report(tab) == ["Top 1 stands above you", "It could be the highest."]
  tab.press("g")
  expect report(tab) == []
  wait_for_halt(tab)
  expect altimeter(tab)[0] == "600 ft" and report(tab)[0] == "One more false summit"

  tab.click("Level")
  expect report(tab) == ["Top 2 stands above you", "It could be the highest."]

  // The level is tilted up by a slope of 0.201, which puts the red hair 212 pixels below the
  // middle.
  wait(2s)
  hair = tab.color_at(css("#overlay"), 430.0, 512.0)
  expect hair.r > 150 and hair.g < 60
  tab.click("Walk there")
  wait_for_halt(tab)
  expect altimeter(tab)[0] == "1,000 ft" and report(tab)[0] == "Top 2 is a true peak"
}

test "a sighting rules out the peak that she's on, or the top that she has left" {
  set_time_limit(3m)
  tab = set_out()
  walk_on(tab, times: 2)
  expect report(tab)[1] == "Is it the highest? Sweep the level all the way round."
  tab.press("l")
  tab.press("l")
  expect report(tab)[1] == "But you know of higher ground."
  turn_about(tab)
  tab.press("l")
  expect report(tab) == ["Top 1 is below you", "It can't be the highest."]
}

test "the card gives the limits of a measured top, at the cairn and afterward" {
  set_time_limit(3m)
  tab = set_out()
  tab.press("c")
  tab.press("l")
  measured: List<Text> = ["Top 1 stands above you", "600 to 649 ft", "It could be the highest."]
  expect report(tab) == measured
  tab.press("g")
  wait(2s)
  tab.press("l")
  expect report(tab) == measured

  // The next top is only sighted, since there's no cairn on the first.
  walk_on(tab)
  tab.press("l")
  expect report(tab) == ["Top 2 stands above you", "It could be the highest."]
}

test "when a walk to the skyline ends, the card tells her to sight again, until she does" {
  set_time_limit(3m)
  tab = set_out()
  tab.key_down("left")
  wait(500ms)
  tab.key_up("left")
  tab.press("l")
  expect report(tab)[0] == "The skyline stands above you"
  tab.press("g")
  wait(1s)
  expect report(tab) == []
  wait_for_halt(tab)
  expect report(tab) == ["Sight again", "Raise the level to see what stands above you from here."]
  for _ in 0..2 { tab.press("l") }
  expect report(tab) == []
}

test "the ring is drawn round the top that's being read, and goes with the level" {
  set_time_limit(3m)
  tab = set_out()
  tab.press("l")
  wait(2s)

  // The top is held at a slope of 0.08 above the middle, which is 84 pixels. The ring's radius
  // is 14.
  expect ink_at(tab, 414.0, 216.0) == amber and ink_at(tab, 386.0, 216.0) == amber

  // This part of the ring is clear of the top's label, which stays.
  expect ink_at(tab, 404.0, 202.0) == amber
  tab.press("l")
  wait(2s)
  expect ink_at(tab, 404.0, 202.0) == "none"
}

test "raising the level stops her, and letting go of the key then doesn't lower it" {
  set_time_limit(3m)
  tab = set_out()
  tab.press("g")
  tab.key_down("up")
  wait(2s)
  tab.press("l")
  height = altimeter(tab)[0]
  wait(2s)
  tab.key_up("up")
  expect altimeter(tab)[0] == height and report(tab)[0] == "Top 1 stands above you"
}

// She stands at 500 feet and looks east, over a top of 400, to a hill whose brow hides its top.
const low_top_in_front = Ridge { posts: [(0, 500), (40, 400), (80, 899), (81, 900)] }

test "when the level reads past a top in sight, the card says that the top is there"
    with Geology = low_top_in_front {
  set_time_limit(3m)
  tab = set_out()
  tab.press("l")
  expect report(tab)
    == ["This ground stands above you", "A top is in sight too. Turn a little to read it."]

  turn(tab, -1.1)
  expect report(tab) == ["Top 2 is below you", "It can't be the highest."]
}
