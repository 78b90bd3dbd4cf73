// How the page as a whole fares on screens of different sizes.
import test_tabs { css, wait }
import ./island/geology { Geology }
import ./outing {
  FourHills, finish, is_in_view, open_island, open_on_phone, phones, set_out, wait_for_halt,
  walk_on,
}

with test_tabs, Geology = FourHills {}

// All that she reads in a day of sweeping, measuring and walking, which she plays by the keys.
fn day_on_screen(width: Int, height: Int) -> List<Text> {
  tab = open_on_phone(5, width, height)
  tab.tap("Set out")
  var seen = List<Text>()
  for _ in 0..2 {
    for key in ["c", "l"] { tab.press(key) }
    for way in ["right", "left"] {
      tab.key_down(way)
      for _ in 0..3 {
        wait(500ms)
        seen.append(tab.texts(css(".report :is(h2, p), .dial")))
      }

      tab.key_up(way)
      wait(500ms)
    }

    tab.press("g")
    wait_for_halt(tab)
    tab.press("n")
    seen.append(tab.texts(css("dialog tbody tr")))
    tab.press("escape")
  }

  finish(tab)
  seen.append(tab.texts(css("aside :is(hgroup, dl, tbody tr)")))
  tab.close()
  seen
}

test "the size of her screen changes nothing that she reads, finds out or ends with" {
  set_time_limit(5m)
  roomy = day_on_screen(1180, 820)
  expect roomy.has("The skyline stands above you") and roomy.has("600 to 649 ft")
  expect roomy.any(text => text.contains("You ended on the 2nd highest peak"))
  for (width, height) in [(320, 568), (640, 360)] { expect day_on_screen(width, height) == roomy }
}

test "on any phone, each dialog opens with its first words and the way on in view" {
  set_time_limit(3m)
  tab = open_on_phone(7, 360, 640)
  tab.tap("Set out")
  walk_on(tab, times: 2)
  for key in ["c", "enter", "l", "l"] { tab.press(key) }
  for (width, height) in phones {
    tab.resize(width, height)
    for (key, targets) in [
      ("?", ["Island 7", css(".aim"), "Metres", "Carry on"].list()),
      ("n", [css("dialog h2"), "Close"].list()),
      ("c", [css("dialog h2"), "Name it"].list()),
      ("f", [css("dialog h2"), "Finish here"].list()),
    ] {
      tab.press(key)
      wait(250ms)
      for target in targets { expect is_in_view(tab, target) }
      tab.press("escape")
    }
  }
}

test "the controls and the ending fit a phone" {
  set_time_limit(3m)
  tab = set_out()
  tab.resize(360, 700)
  tab.click("Level")
  for box in tab.bounding_boxes(css(".controls button")) {
    expect 0.0 <= box.x <= 360.0 - box.width
  }

  finish(tab)
  expect not tab.overflows_horizontally(css("aside"))
  for box in tab.bounding_boxes(css("td")) { expect box.x + box.width <= 360.0 }
}

test "raising the level hides a cairn's notice just on a touch screen or in a narrow window" {
  set_time_limit(3m)
  (width, height, has_touch, stays) =
    each((1280, 720, false, true), (800, 600, false, false), (1180, 820, true, false))
  tab = open_island(7, width: width, height: height, has_touch: has_touch)
  tab.click("Set out")
  tab.press("c")
  expect tab.is_visible(css(".toast"))
  tab.press("l")
  expect tab.is_visible(css(".toast")) == stays
}
