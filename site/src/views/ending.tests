import test_tabs { BrowserTab, css, wait }
import ../island/geology { Geology }
import ../island/island { generate }
import ../outing {
  FourHills, altimeter, finish, set_out, spend_daylight, turn_about, walk_on, watch,
}
import ../rules/compass { point_of }
import ../rules/samples { along_ridge, ridge, surveyed }

with test_tabs, Geology = FourHills {}

fn verdict(tab: BrowserTab) -> List<Text> { tab.texts(css("aside hgroup > *")) }
fn figures(tab: BrowserTab) -> List<Text> { tab.texts(css("aside dd")) }

test "finishing on the summit wins, and the day's figures add up" {
  set_time_limit(3m)
  tab = set_out()
  tab.press("c")
  walk_on(tab, times: 3)
  tab.press("c")
  tab.click("Name it")
  finish(tab)
  expect verdict(tab) == ["The true summit", "At 1,301 ft, nothing on the island stood above you."]

  // She has gone 4,200 feet along, 1,601 up and 500 down, and built two cairns: 109.8 minutes.
  expect figures(tab) == ["10:19", "0.8", "1,601 ft", "1 of 3"]
}

test "finishing anywhere else says how far short she fell" {
  set_time_limit(3m)
  (legs, heading, place) = each(
    (0, "Short of the top", "the open hill, at 200 ft. The summit is 1,101 ft higher."),
    (1, "One more false summit", "a shoulder, at 600 ft. The summit is 701 ft higher."),
    (2, "One more false summit", "the 2nd highest peak, at 1,000 ft. The summit is 301 ft higher."),
  )
  tab = set_out()
  walk_on(tab, times: legs)
  finish(tab)
  expect verdict(tab) == [heading, "You ended on {place}"]
}

test "she's warned before finishing off a top, and can change her mind at no cost" {
  set_time_limit(3m)
  tab = set_out()
  tab.click("Walk")
  tab.press("f")
  expect tab.is_visible("You aren't on a top, so this can't be the summit.")
  wait(3s)
  tab.click("Keep going")
  expect verdict(tab) == [] and watch(tab)[0] == "08:30"
}

test "the game's keys do nothing once it's over, and trying again starts afresh" {
  set_time_limit(3m)
  tab = set_out()
  walk_on(tab)
  finish(tab)
  for key in ["c", "n", "f", "l", "up"] { tab.press(key) }
  wait(1s)
  expect figures(tab)[0] == "08:49" and tab.count(css("dialog")) == 0
  tab.click("This one again")
  wait(1s)
  expect watch(tab)[0] == "08:30" and altimeter(tab) == ["200 ft", "Facing E"]
  tab.press("n")
  expect tab.is_visible("Tops are noted here as you sight or climb them.")
}

test "another island has its own address, and Back returns to the last" {
  set_time_limit(3m)
  tab = set_out()
  finish(tab)
  tab.click("Another island")
  wait(1s)
  expect tab.address().starts_with("/?island=") and tab.address() != "/?island=5"
  tab.click("Walk")
  wait(2s)
  expect watch(tab)[0] == "08:32"
  tab.press("c")
  tab.press("f")
  tab.set_allowed(:dialogs, true)
  tab.back()
  wait(1s)
  expect tab.address() == "/?island=5"
    and watch(tab)[0] == "08:30"
    and tab.count(css("dialog")) == 0
}

test "the dark ends the day by itself" {
  set_time_limit(3m)
  tab = set_out()
  spend_daylight(tab, 46)
  tab.press("c")
  expect tab.is_visible("There isn't enough light left to build a cairn.")
  expect watch(tab) == ["16:26", "Dark in 4 min"]
  turn_about(tab)
  walk_on(tab)
  expect verdict(tab)[0] == "Caught by the dark" and figures(tab)[0] == "16:30"
}

// She climbs from 100 feet toward a summit. One of 14,488 feet takes just under the whole day.
fn after_climbing(summit: u16) -> Day {
  var day = Day(Frozen.of(surveyed(ridge([100, summit - 1]))), along_ridge(0))
  day.walk(point_of(along_ridge(1)), 1000.0)
  day.finish()
  day
}

test "if the dark falls on her last stride to the summit, she's told that she reached it" {
  day = after_climbing(14_500)
  expect headline(day) == "Caught by the dark"
  expect outcome(day, :feet) == "You reached the summit, at 14,500 ft, just as the light went."
}

test "on either side of the dark, the ending says that the summit is higher just when it is" {
  for summit in 14_480..14_510 {
    for stretch in [0, 5000] {
      day = after_climbing(u16(summit + stretch))
      short_by = summit + stretch - day.height()
      expect outcome(day, :feet).ends_with(" {short_by.with_commas()} ft higher.") == (short_by > 0)
      expect (headline(day) == "The true summit") == (summit + stretch <= 14_488)
    }
  }
}

test "a win on island 43 gives the summit the height that the table gives it" {
  set_time_limit(3m)
  range = generate(43).range
  var day = Day(Frozen.of(range), range.highest().spot)
  day.finish()
  expect outcome(day, :metres) == "At 863.5 m, nothing on the island stood above you."
}

test "whenever she's told that she reached the summit, its height is the table's" {
  var sentences = List<Text>()
  for summit in 14_485..14_501 {
    // A rival that's two feet lower stands beyond it.
    range = surveyed(ridge([100, u16(summit - 1), 0, u16(summit - 2)]))
    var day = Day(Frozen.of(range), along_ridge(0))
    day.walk(point_of(along_ridge(1)), 1000.0)
    day.finish()
    if day.top_here() != range.summit { continue }
    for units in Units.all {
      expect outcome(day, units).contains(" {height_of(range, range.summit, units)},")
      sentences.push(outcome(day, units))
    }
  }

  expect sentences.has("At 4,415.3 m, nothing on the island stood above you.")
  expect sentences.has("You reached the summit, at 4,419.3 m, just as the light went.")
}
