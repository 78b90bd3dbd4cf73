import test_tabs { BrowserTab, css, open_tab, wait }
import ./island/island { generate }
import ./outing {
  altimeter, finish, ink_at, open_island, open_on_phone, report, set_out, turn, turn_level,
  wait_for_halt, watch,
}
import ./overlay/ink { amber, chalk }
import ./rules/compass { turn_between }

test "a generated island opens on hills under a blue sky" with test_tabs {
  set_time_limit(120s)
  tab = set_out(island: 1)
  island = generate(1)
  expect tab.texts(css(".altimeter strong")) == ["{island.range.land.height(island.start)} ft"]

  // A cloud may cover any one pixel.
  expect blue_pixels(tab, 50.0) >= 5 and blue_pixels(tab, 450.0) == 0
}

// Of ten across a row.
fn blue_pixels(tab: BrowserTab, y: F64) -> Int {
  row = List.filled_by(10, n => tab.color_at(css("#landscape"), F64(40 + 80 * n), y))
  row.count(color => color.b > color.g + 30)
}

test "the card reads a peak in plain view of the landing" with test_tabs {
  set_time_limit(3m)
  tab = set_out(island: 139)
  turn(tab, turn_between(generate(139).bearing, 23.6))
  tab.press("l")
  expect report(tab) == ["Top 1 stands above you", "It could be the highest."]
}

test "on a phone, no label runs off the top of the closing panorama" with test_tabs {
  set_time_limit(3m)
  tab = set_out(island: 20_828, width: 360, height: 640)
  finish(tab)
  wait(5s)

  // The summit's label is in its place, and no label or stalk reaches the top row.
  expect ink_at(tab, 208.0, 79.0) != "none"
  expect List.filled_by(360, x => ink_at(tab, F64(x), 0.0)).count(ink => ink != "none") == 0
}

fn sweep(tab: BrowserTab) {
  tab.press("l")
  wait(1s)
  turn_level(tab, 380.0)
}

fn walk_to_first_row(tab: BrowserTab) {
  tab.click(css("dialog tbody tr:first-child button"))
  wait_for_halt(tab)
}

test "from island 7's summit on a phone, all nine labels are in the view, and clear of every tip"
    with test_tabs {
  set_time_limit(5m)
  tab = set_out(island: 7, width: 360, height: 640)
  for _ in 0..2 {
    tab.press("c")
    if tab.is_visible("Name it") { tab.click("Name it") }
    sweep(tab)
    tab.press("n")
    walk_to_first_row(tab)
  }

  finish(tab)
  wait(5s)
  expect tab.is_visible("The true summit")

  // These go by rank. Each label's middle is at one of `middles` across, and one of `rows` down.
  rows = [50.0, 13.0, 50.0, 50.0, 13.0, 87.0, 87.0, 87.0, 13.0]
  tips = [
    (296.0, 142.0), (157.0, 124.0), (198.0, 140.0), (57.0, 134.0), (255.0, 127.0),
    (323.0, 160.0), (243.0, 163.0), (112.0, 173.0), (33.0, 170.0),
  ]
  for (units, middles) in [
    ("Feet", [300.0, 163.0, 186.0, 60.0, 273.0, 307.0, 198.0, 90.0, 53.0]),
    ("Metres", [307.0, 166.0, 197.0, 57.0, 278.0, 306.0, 196.0, 85.0, 54.0]),
  ] {
    tab.click(units)
    wait(1s)
    for rank, (x, y) in tips {
      // The corners of a box that's too wide for the prominence alone are all inked.
      for (across, down) in [(-46.0, -9.0), (46.0, -9.0), (-46.0, 9.0), (46.0, 9.0)] {
        expect ink_at(tab, middles[rank] + across, rows[rank] + down) != "none"
      }

      // Nothing dims the tip, and its stalk ends in a dot on its own label.
      color = if rank == 0 { amber } else { chalk }
      expect ink_at(tab, x, y) == color and ink_at(tab, x, rows[rank] + 12.0) == color
    }
  }
}

fn sea_colors(tab: BrowserTab) -> List<Int> {
  wait(3s)
  List.filled_by(12, n => tab.color_at(css("#landscape"), 15.0 + 30.0 * F64(n), 200.0).b)
}

test "a day on island 7 in metres, with a look at the flooded col in feet" with test_tabs {
  set_time_limit(5m)
  tab = open_island(7, width: 360, height: 640)
  expect altimeter(tab)[0] == "400 ft"
  tab.click("Metres")
  tab.click("Set out")
  expect altimeter(tab)[0] == "122 m" and watch(tab)[0] == "08:30"

  tab.press("c")
  sweep(tab)
  tab.press("n")
  expect tab.texts(css("dialog tbody tr"))
    == ["Top 1 777 to 792 m Could be NE, 3.2 km, at least 2 h 31 min Walk there"]
  walk_to_first_row(tab)
  tab.press("n")
  expect tab.texts(css("dialog td")) == ["Top 1", "789 m, climbed", "Could be", "Here"]
  for key in ["escape", "c"] { tab.press(key) }
  expect tab.is_visible("Your cairn stands at 789 m")
  tab.click("Name it")

  finish(tab)
  wait(5s)
  expect tab.is_visible("You ended on the 6th highest peak, at 789 m. The summit is 39 m higher.")
  expect tab.texts(css("aside dl div"))[1] == "Kilometres 3.2"
  expect tab.texts(css("td:nth-child(2)"))
    == ["828 m", "817 m", "814 m", "811 m", "805 m", "789 m", "746 m", "682 m", "585 m"]
  dry = sea_colors(tab)
  tab.click(css("td button", text: "2nd Unsighted"))
  expect tab.has_text(css("aside"), "With the sea at 594 m,")
  expect tab.has_text(css("aside"), "That's 223 m below its top.")
  flooded = sea_colors(tab)

  tab.click("Feet")
  expect tab.has_text(css("aside"), "With the sea at 1,949 ft,")
  expect tab.has_text(css("aside"), "That's 732 ft below its top.")
  expect tab.has_text(css("aside"), "The summit is 127 ft higher.")
  expect tab.texts(css("aside dl div"))[1] == "Miles 2.0"
  expect sea_colors(tab) == flooded and flooded != dry

  tab.click("Metres")
  tab.reload()
  wait(1s)
  tab.click("Set out")
  expect altimeter(tab)[0] == "122 m" and watch(tab)[0] == "08:30"
  finish(tab)
  tab.click("Another island")
  wait(1s)
  expect tab.address() != "/?island=7" and altimeter(tab)[0].ends_with(" m")
}

test "island 43's summit has one height in metres, and so have island 16's and island 7's"
    with test_tabs {
  set_time_limit(5m)
  (seed, metres, feet) =
    each((43, "863.5 m", "2,833 ft"), (16, "857.4 m", "2,813 ft"), (7, "828 m", "2,716 ft"))
  tab = open_on_phone(seed, 360, 640)
  for button in ["Metres", "Set out"] { tab.tap(button) }
  finish(tab)
  expect tab.texts(css("tbody tr"))[0] == "1st Unsighted {metres} {metres}"
  if seed == 43 {
    expect tab.texts(css("tbody tr"))[1] == "2nd Unsighted 862.9 m 220 m"
  }

  tab.tap("Feet")
  expect tab.texts(css("tbody tr"))[0] == "1st Unsighted {feet} {feet}"
}
