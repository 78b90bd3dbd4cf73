import test_tabs { BrowserTab, css }
import ../island/geology { Geology }
import ../outing { FourHills, Ridge, finish, open_on_phone, set_out, walk_on }

with test_tabs

test "the table has every peak and no shoulder, and says where each one's col is"
    with Geology = FourHills {} {
  set_time_limit(3m)
  tab = set_out()
  walk_on(tab, times: 2)
  tab.press("c")
  tab.click("Name it")
  tab.press("l")
  finish(tab)
  expect tab.texts(css("td:nth-child(1)")) == ["1st Top 3", "2nd Ben Nearly", "3rd Unsighted"]
  expect tab.texts(css("td:nth-child(2)")) == ["1,301 ft", "1,000 ft", "900 ft"]
  expect tab.texts(css("td:nth-child(3)")) == ["1,301 ft", "350 ft", "500 ft"]
  expect tab.texts(css("td:has([aria-label=climbed])")) == ["2nd Ben Nearly"]
  expect tab.has_text(css("aside"), "A peak needs more than 300 ft.")

  tab.click(css("td button", text: "2nd Ben Nearly"))
  expect tab.has_text(css("aside"), "With the sea at 650 ft,")
  tab.click(css("td button", text: "2nd Ben Nearly"))
  expect not tab.has_text(css("aside"), "With the sea at")
}

// She starts on a peak of 2,715 feet. The summit is 2,717, and two more are 2,000 and 2,001.
const close_rivals = Ridge { posts: [(0, 2715), (40, 2716), (80, 2000), (120, 2001)] }

test "a peak that rounds to the summit's metre is still seen to be lower"
    with Geology = close_rivals {
  set_time_limit(3m)
  tab = set_out()
  finish(tab)
  expect tab.texts(css("td:nth-child(2)")) == ["2,717 ft", "2,715 ft", "2,001 ft", "2,000 ft"]
  expect tab.has_text(css("aside"), "2nd highest peak, at 2,715 ft. The summit is 2 ft higher.")
  tab.click("Metres")
  expect tab.texts(css("td:nth-child(2)")) == ["828.1 m", "827.5 m", "610 m", "610 m"]
  expect tab.has_text(css("aside"), "2nd highest peak, at 827.5 m. The summit is 0.6 m higher.")
}

test "island 43's summit has one height in metres, and so have island 16's and island 7's" {
  set_time_limit(5m)
  (seed, metres, feet) =
    each((43, "863.5 m", "2,833 ft"), (16, "857.4 m", "2,813 ft"), (7, "828 m", "2,716 ft"))
  tab = open_on_phone(seed, 360, 640)
  for button in ["Metres", "Set out"] { tab.tap(button) }
  finish(tab)
  expect tab.texts(css("tbody tr"))[0] == "1st Unsighted {metres} {metres}"
  if seed == 43 {
    expect tab.texts(css("tbody tr"))[1] == "2nd Unsighted 862.9 m 220 m"
  }

  tab.tap("Feet")
  expect tab.texts(css("tbody tr"))[0] == "1st Unsighted {feet} {feet}"
}

fn ranks(tab: BrowserTab) -> Text { tab.texts(css("td small")).join(" ") }

test "the table sorts by the true prominence, even where two read the same in metres" {
  set_time_limit(3m)
  tab = set_out(island: 7)
  finish(tab)
  tab.click("Prominence")
  expect ranks(tab) == "9th 5th 7th 8th 6th 3rd 2nd 4th 1st"
  tab.click("Metres")
  expect ranks(tab) == "9th 5th 7th 8th 6th 3rd 2nd 4th 1st"
  expect tab.texts(css("td:nth-child(3)"))[4..6] == ["145 m", "145 m"]
  tab.click("Prominence")
  expect ranks(tab) == "1st 4th 2nd 3rd 6th 8th 7th 5th 9th"
}

test "choosing the summit says why its prominence is its whole height" {
  set_time_limit(3m)
  tab = set_out(island: 7)
  finish(tab)
  tab.click(css("td button", text: "1st Unsighted"))
  expect tab.is_visible(
    "Nothing is taller than the summit, so its prominence is its whole height above the sea."
  )
}
