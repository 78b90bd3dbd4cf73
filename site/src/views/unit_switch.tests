import test_tabs { BrowserTab, css, wait }
import ../island/geology { Geology }
import ../outing {
  FourHills, Ridge, altimeter, finish, ink_at, open_island, report, set_out, sweep, switch_to,
  turn_about, wait_for_halt, walk_on, walk_to_first_row, watch,
}

with test_tabs

fn chosen(tab: BrowserTab) -> List<Text> { tab.texts(css(".segmented [aria-pressed=true]")) }

// Some pixels of the overlay, along a row that runs through a label's words.
fn lettering(tab: BrowserTab, from: F64, y: F64) -> List<Text> {
  wait(1s)
  List.filled_by(30, n => ink_at(tab, from + F64(n), y))
}

test "with Metres chosen, the help, the cards, the notebook and the naming dialog all follow"
    with Geology = FourHills {} {
  set_time_limit(3m)
  tab = set_out()
  tab.press("?")
  expect chosen(tab) == ["Feet"]
  tab.click("Metres")
  expect chosen(tab) == ["Metres"] and tab.has_text(css("dialog"), "must drop more than 91 m to")
  expect tab.has_text(css("dialog"), "within 15 m, or 3 m once")
  tab.click("Set out")
  expect altimeter(tab)[0] == "61 m" and watch(tab)[0] == "08:30"

  for key in ["c", "l"] { tab.press(key) }
  expect report(tab)[1] == "183 to 198 m"
  tab.press("n")
  expect tab.texts(css("dialog tbody tr"))
    == ["Top 1 183 to 198 m Could be E, 0.2 km, at least 19 min Walk there"]
  expect tab.is_visible("You know of ground that reaches 183 m, so anything lower is ruled out.")

  tab.press("escape")
  walk_on(tab)
  expect report(tab)[1]
    == "It's only a shoulder. You can get higher without dropping more than 91 m."
  tab.press("n")
  expect tab.texts(css("dialog td")) == ["Top 1", "183 m, climbed", "No", "Here"]
  expect tab.has_text(css("dialog"), "so a top can read 183 m and still be lower.")
  tab.press("escape")
  walk_on(tab)
  tab.press("c")
  expect tab.is_visible("Your cairn stands at 305 m")
  tab.click("Name it")
  walk_on(tab)
  finish(tab)
  expect tab.is_visible("At 397 m, nothing on the island stood above you.")
  expect tab.texts(css("aside dd")) == ["10:19", "1.3", "488 m", "1 of 3"]
  expect tab.texts(css("td:nth-child(3)")) == ["397 m", "107 m", "152 m"]
  expect tab.has_text(css("aside"), "A peak needs more than 91 m.")
}

// She switches to Metres and back at each stage, if `is_fickle`.
fn screens_of_a_day(is_fickle: Bool) -> List<Text> {
  tab = set_out()
  var screens = List<Text>()
  for keys in ["c l", "g", "l", "g", "c enter l"] {
    for key in keys.words() { tab.press(key) }
    wait_for_halt(tab)
    if is_fickle {
      for units in ["Metres", "Feet"] { switch_to(tab, units) }
    }

    tab.press("n")
    screens.push(tab.texts(css("dialog tbody tr, dialog p, .dial, .report")).join("\n"))
    tab.press("escape")
  }

  finish(tab)
  if is_fickle {
    for units in ["Metres", "Feet", "Metres", "Feet"] { tab.click(units) }
  }

  screens.push(tab.screen())
  tab.close()
  screens
}

test "a day on which she keeps switching back to Feet reads just as one on which she never does"
    with Geology = FourHills {} {
  set_time_limit(3m)
  steady = screens_of_a_day(false)
  expect steady[1].contains("without dropping more than 300 ft.")
  expect steady[4].contains("Ben Nearly 1,000 ft, climbed")
  expect screens_of_a_day(true) == steady
}

test "both switches work by the keys and by touch" with Geology = FourHills {} {
  set_time_limit(3m)
  tab = set_out()
  for key in ["?", "shift+tab", "space"] { tab.press(key) }
  expect chosen(tab) == ["Metres"]
  tab.tap("Feet")
  expect chosen(tab) == ["Feet"]
  tab.click("Set out")

  finish(tab)
  for key in ["tab", "tab", "tab", "tab", "enter"] { tab.press(key) }
  expect chosen(tab) == ["Metres"] and tab.is_focused("Metres")
  tab.tap("Feet")
  expect chosen(tab) == ["Feet"]
}

test "a cairn's label is drawn again at once, though the view is still"
    with Geology = FourHills {} {
  set_time_limit(3m)
  tab = set_out()
  tab.key_down("up")
  wait(5s)
  tab.key_up("up")
  tab.press("c")
  turn_about(tab)
  walk_on(tab)
  turn_about(tab)
  wait(3s)
  top = List.filled_by(90, n => F64(150 + 3 * n)).first_where(y => ink_at(tab, 412.0, y) != "none")
    else panic("the cairn has no label")
  in_feet = lettering(tab, 410.0, top + 12.0)
  switch_to(tab, "Metres")
  expect lettering(tab, 410.0, top + 12.0) != in_feet
  switch_to(tab, "Feet")
  expect lettering(tab, 410.0, top + 12.0) == in_feet
}

// She's on a stack of 200 feet, and 13,000 feet to the east is a top of 1,275.
const far_top = Ridge { posts: [(0, 200), (260, 1274)] }

test "a measured top's limits and distance follow a switch in the middle of the day"
    with Geology = far_top {
  set_time_limit(3m)
  tab = set_out()
  for key in ["c", "l"] { tab.press(key) }
  for (units, limits, far) in [
    ("Metres", "381 to 396 m", "4.0 km"),
    ("Feet", "1,250 to 1,299 ft", "2.5 miles"),
  ] {
    switch_to(tab, units)
    expect report(tab)[1] == limits and watch(tab)[0] == "08:40"
    tab.press("n")
    expect tab.texts(css("dialog tbody tr"))[0]
      == "Top 2 {limits} Could be E, {far}, at least 2 h 15 min Walk there"
    tab.press("escape")
  }
}

fn sea_colors(tab: BrowserTab) -> List<Int> {
  wait(3s)
  List.filled_by(12, n => tab.color_at(css("#landscape"), 15.0 + 30.0 * F64(n), 200.0).b)
}

test "a day on island 7 in metres, with a look at the flooded col in feet" {
  set_time_limit(5m)
  tab = open_island(7, width: 360, height: 640)
  expect altimeter(tab)[0] == "400 ft"
  tab.click("Metres")
  tab.click("Set out")
  expect altimeter(tab)[0] == "122 m" and watch(tab)[0] == "08:30"

  tab.press("c")
  sweep(tab)
  tab.press("n")
  expect tab.texts(css("dialog tbody tr"))
    == ["Top 1 777 to 792 m Could be NE, 3.2 km, at least 2 h 31 min Walk there"]
  walk_to_first_row(tab)
  tab.press("n")
  expect tab.texts(css("dialog td")) == ["Top 1", "789 m, climbed", "Could be", "Here"]
  for key in ["escape", "c"] { tab.press(key) }
  expect tab.is_visible("Your cairn stands at 789 m")
  tab.click("Name it")

  finish(tab)
  wait(5s)
  expect tab.is_visible("You ended on the 6th highest peak, at 789 m. The summit is 39 m higher.")
  expect tab.texts(css("aside dl div"))[1] == "Kilometres 3.2"
  expect tab.texts(css("td:nth-child(2)"))
    == ["828 m", "817 m", "814 m", "811 m", "805 m", "789 m", "746 m", "682 m", "585 m"]
  dry = sea_colors(tab)
  tab.click(css("td button", text: "2nd Unsighted"))
  expect tab.has_text(css("aside"), "With the sea at 594 m,")
  expect tab.has_text(css("aside"), "That's 223 m below its top.")
  flooded = sea_colors(tab)

  tab.click("Feet")
  expect tab.has_text(css("aside"), "With the sea at 1,949 ft,")
  expect tab.has_text(css("aside"), "That's 732 ft below its top.")
  expect tab.has_text(css("aside"), "The summit is 127 ft higher.")
  expect tab.texts(css("aside dl div"))[1] == "Miles 2.0"
  expect sea_colors(tab) == flooded and flooded != dry

  tab.click("Metres")
  tab.reload()
  wait(1s)
  tab.click("Set out")
  expect altimeter(tab)[0] == "122 m" and watch(tab)[0] == "08:30"
  finish(tab)
  tab.click("Another island")
  wait(1s)
  expect tab.address() != "/?island=7" and altimeter(tab)[0].ends_with(" m")
}
