import test_tabs { BrowserTab, becomes_true, css, wait }
import ../island/geology { Geology }
import ../outing { FourHills, is_in_view, open_island, open_on_phone, set_out, watch }

with test_tabs, Geology = FourHills {}

test "the help states the rules, and its link to this island doesn't restart the day" {
  set_time_limit(3m)
  tab = set_out()
  tab.visit(each("/", "/?island=ben", "/?island=0", "/?island=1000000"))
  wait(1s)
  tab.click("Set out")
  tab.press("c")
  tab.press("?")
  expect tab.has_text(css("dialog"), "before dark, at 16:30")
  expect tab.has_text(css("dialog"), "must drop more than 300 ft")
  expect tab.has_text(css("dialog"), "within 50 ft, or 10 ft once you've crossed sight lines")
  number = tab.texts(css("dialog a"))[0].replace("Island ", "")
  tab.click(css("dialog a"))
  wait(1s)
  tab.click("Carry on")
  expect tab.address() == "/?island={number}" and watch(tab)[0] == "08:40"
  expect tab.browser_messages() == []
}

test "at 360 by 640, the help's first line and its button are in view, and its switch is easy to tap" {
  set_time_limit(3m)
  tab = open_island(5, width: 360, height: 640, has_touch: each(false, true))
  tab.click("Set out")
  tab.press("?")
  units = each("Feet", "Metres")
  tab.tap(units)
  wait(1s)
  (dialog, button) = (tab.bounding_box(css("dialog")), tab.bounding_box("Set out"))
  expect tab.bounding_box(css("dialog a")).y >= dialog.y + 16.0
  expect button.y + button.height <= dialog.y + dialog.height <= 640.0
  choice = tab.bounding_box(units)
  expect choice.width >= 44.0 and choice.height >= 44.0 and not choice.overlaps(button)
}

fn expect_first_lines(tab: BrowserTab, button: Str) {
  for target in ["Island 7", css("h1"), css(".aim"), "Feet", "Metres", button] {
    expect is_in_view(tab, target)
  }
}

test "on a phone, the help opens at its first line, and Enter sets out" {
  set_time_limit(3m)
  (width, height) = each((320, 568), (360, 640), (640, 360), (844, 390))
  tab = open_on_phone(7, width, height)
  expect_first_lines(tab, "Set out")
  tab.press("enter")
  expect tab.count(css("dialog")) == 0
}

test "the help opens at its first line again, though she left it at its end" {
  set_time_limit(3m)
  tab = open_on_phone(7, 640, 360)
  for button in ["Set out", "Walk"] { tab.tap(button) }
  wait(1s)
  tab.tap("Help")
  tab.scroll_by(css("dialog"), 0.0, 2000.0)
  wait(1s)
  expect not is_in_view(tab, "Island 7")
  for button in ["Carry on", "Help"] { tab.tap(button) }
  wait(1s)
  expect_first_lines(tab, "Carry on")
}

test "the help says when there's more, and she can scroll to all of it" {
  set_time_limit(3m)
  (width, height) = each((320, 568), (360, 640), (640, 360), (844, 390))
  tab = open_on_phone(7, width, height)
  expect becomes_true(5s, () => tab.is_visible("Scroll for more"))
  expect not tab.bounding_box(css(".aim")).overlaps(tab.bounding_box(css(".choices small")))

  scroll_to_end(tab)
  expect_above_choices(tab, css("dialog > ul > li:last-child"))
  tab.tap(css("summary"))
  expect becomes_true(5s, () => tab.is_visible("Scroll for more"))
  scroll_to_end(tab)
  expect tab.is_visible("Show this help")
  expect_above_choices(tab, css("details kbd kbd", text: "?"))

  tab.resize(1280, 1400)
  tab.scroll_by(css("dialog"), 0.0, -2000.0)
  expect becomes_true(5s, () => is_in_view(tab, "Island 7"))
  expect not tab.is_visible("Scroll for more")
}

fn scroll_to_end(tab: BrowserTab) {
  tab.scroll_by(css("dialog"), 0.0, 2000.0)
  expect becomes_true(5s, () => not tab.is_visible("Scroll for more"))
}

fn expect_above_choices(tab: BrowserTab, target: Str) {
  box = tab.bounding_box(target)
  expect is_in_view(tab, target) and box.y + box.height <= tab.bounding_box(css(".choices")).y
}
