import test_tabs { css }
import ../island/geology { Geology }
import ../outing { FourHills, finish, set_out, walk_on }

with test_tabs, Geology = FourHills {}

test "the table has every peak and no shoulder, and says where each one's col is" {
  set_time_limit(3m)
  tab = set_out()
  walk_on(tab, times: 2)
  tab.press("c")
  tab.click("Name it")
  tab.press("l")
  finish(tab)
  expect tab.texts(css("td:nth-child(1)")) == ["1st Top 3", "2nd Ben Nearly", "3rd Unsighted"]
  expect tab.texts(css("td:nth-child(2)")) == ["1,301 ft", "1,000 ft", "900 ft"]
  expect tab.texts(css("td:nth-child(3)")) == ["1,301 ft", "350 ft", "500 ft"]
  expect tab.texts(css("td:has([aria-label=climbed])")) == ["2nd Ben Nearly"]
  expect tab.has_text(css("aside"), "A peak needs more than 300 ft.")

  tab.click(css("td button", text: "2nd Ben Nearly"))
  expect tab.has_text(css("aside"), "With the sea at 650 ft,")
  tab.click(css("td button", text: "2nd Ben Nearly"))
  expect not tab.has_text(css("aside"), "With the sea at")
}
