import test_tabs { BrowserTab, css, wait }
import ./island/island { generate }
import ./outing { FourHills, altimeter, finish, report, set_out, turn, walk_to_first_row }
import ./rules/compass { turn_between }

with test_tabs

test "a generated island opens on hills under a blue sky" {
  set_time_limit(120s)
  tab = set_out(island: 1)
  island = generate(1)
  expect tab.texts(css(".altimeter strong")) == ["{island.range.land.height(island.start)} ft"]

  // A cloud may cover any one pixel.
  expect blue_pixels(tab, 50.0) >= 5 and blue_pixels(tab, 450.0) == 0
}

// Of ten across a row.
fn blue_pixels(tab: BrowserTab, y: F64) -> Int {
  row = List.filled_by(10, n => tab.color_at(css("#landscape"), F64(40 + 80 * n), y))
  row.count(color => color.b > color.g + 30)
}

test "the card reads a peak in plain view of the landing" {
  set_time_limit(3m)
  tab = set_out(island: 139)
  turn(tab, turn_between(generate(139).bearing, 23.6))
  tab.press("l")
  expect report(tab) == ["Top 1 stands above you", "It could be the highest."]
}

// Through the level, a held key takes a little over ten seconds to turn her right round.
fn sweep_by_key(tab: BrowserTab) {
  tab.press("l")
  tab.key_down("right")
  wait(11s)
  tab.key_up("right")
}

// README.md gives this day as its example.
test "three cairns lead her to island 7's summit, and finishing is worded alike on either peak" {
  set_time_limit(5m)
  tab = set_out(island: 7)
  tab.press("c")
  for (limits, height, name) in [
    ("2,550 to 2,599 ft", "2,589 ft", "Ben Nearly"),
    ("2,700 to 2,749 ft", "2,716 ft", "Surely This One"),
  ] {
    sweep_by_key(tab)
    tab.press("n")
    expect tab.texts(css("dialog td"))[1] == limits
    walk_to_first_row(tab)
    expect altimeter(tab)[0] == height
    tab.press("c")
    expect tab.value("What's this peak called?") == name
    tab.click("Name it")

    tab.press("f")
    expect tab.texts(css("dialog :is(h2, p)"))
      == ["Finish here?", "That ends the day, and you'll see whether this is the highest peak."]
    tab.click("Keep going")
  }

  finish(tab)
  expect tab.texts(css("aside h1")) == ["The true summit"]
  expect tab.texts(css("aside dl div"))[3] == "Peaks named 2 of 9"
}

test "the card tells a newcomer how to begin, until she has built a cairn" {
  set_time_limit(3m)
  tab = set_out(island: 7)
  expect report(tab)
    == ["Drag or use the arrow keys to look around. Raise the level to pick out a top."]
  tab.press("c")
  expect report(tab) == []
}

test "pressing things at random breaks nothing" with Geology = FourHills {} {
  set_time_limit(3m)
  set_out().run_random_steps(60)
}
