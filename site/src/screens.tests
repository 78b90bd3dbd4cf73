import test_tabs { css, wait }
import ./island/geology { Geology }
import ./outing { FourHills, finish, open_on_phone, wait_for_halt }

// All that she reads in a day of sweeping, measuring and walking, which she plays by the keys.
fn day_on_screen(width: Int, height: Int) -> List<Text> {
  tab = open_on_phone(5, width, height)
  tab.tap("Set out")
  var seen = List<Text>()
  for _ in 0..2 {
    for key in ["c", "l"] { tab.press(key) }
    for way in ["right", "left"] {
      tab.key_down(way)
      for _ in 0..3 {
        wait(500ms)
        seen.append(tab.texts(css(".report :is(h2, p), .dial")))
      }

      tab.key_up(way)
      wait(500ms)
    }

    tab.press("g")
    wait_for_halt(tab)
    tab.press("n")
    seen.append(tab.texts(css("dialog tbody tr")))
    tab.press("escape")
  }

  finish(tab)
  seen.append(tab.texts(css("aside :is(hgroup, dl, tbody tr)")))
  tab.close()
  seen
}

test "the size of her screen changes nothing that she reads, finds out or ends with"
    with test_tabs, Geology = FourHills {} {
  set_time_limit(5m)
  roomy = day_on_screen(1180, 820)
  expect roomy.has("The skyline stands above you") and roomy.has("600 to 649 ft")
  expect roomy.any(text => text.contains("You ended on the 2nd highest peak"))
  for (width, height) in [(320, 568), (640, 360)] { expect day_on_screen(width, height) == roomy }
}
