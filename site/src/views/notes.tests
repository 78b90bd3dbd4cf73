import test_tabs { BrowserTab, becomes_true, css, in_row, wait }
import ../island/geology { Geology }
import ../island/island { Plan, Seed }
import ../outing {
  FourHills, altimeter, paintable_row, report, set_out, turn_about, wait_for_halt, walk_on, watch,
}
import ../rules/land { Spot }
import ../rules/samples

with test_tabs, Geology = FourHills {}

fn rows(tab: BrowserTab) -> List<Text> { tab.texts(css("dialog tbody tr")) }

test "the notebook has what she has learned, and nothing about the tops that she hasn't seen" {
  set_time_limit(3m)
  tab = set_out()
  tab.click("Notes")
  expect tab.is_visible("Tops are noted here as you sight or climb them.")
  tab.click("Close")
  walk_on(tab)
  tab.press("l")
  tab.press("n")
  expect tab.texts(css("dialog td"))
    == ["Top 2", "At least 601 ft", "Could be", "", "Top 1", "600 ft, climbed", "No", "Here"]
  expect tab.has_text(css("dialog"), "ground that reaches 601 ft")
}

test "without the level, a shoulder that she has reached is ruled out, and a peak could be highest" {
  set_time_limit(3m)
  tab = set_out()
  walk_on(tab)
  tab.press("n")
  expect tab.texts(css("dialog td")) == ["Top 1", "600 ft, climbed", "No", "Here"]
  expect tab.has_text(css("dialog"), "ground that reaches 601 ft")

  tab.click("Close")
  walk_on(tab)
  tab.press("n")
  expect rows(tab) == [
    "Top 2 1,000 ft, climbed Could be Here",
    "Top 1 600 ft, climbed No W, 0.3 miles, at least 10 min Walk there",
  ]
  expect tab.has_text(css("dialog"), "ground that reaches 1,000 ft")
}

test "opening the notebook stops her, and a key that's let go meanwhile doesn't stick" {
  set_time_limit(3m)
  tab = set_out()
  tab.click("Walk")
  wait(2s)
  tab.key_down("left")
  tab.press("n")
  tab.key_up("left")
  wait(2s)
  tab.press("escape")
  expect watch(tab)[0] == "08:32" and altimeter(tab)[1] == "Facing E"
}

test "a full sweep from a peak notes the tops in sight, and rules out any peak but the summit" {
  set_time_limit(3m)
  (legs, height, noted, advice) = each(
    (2, "At least 1,001 ft", 3, "But you know of higher ground."),
    (3, "1,301 ft, climbed", 4, "Is it the highest? Sweep the level all the way round."),
  )
  tab = set_out()
  walk_on(tab, times: legs)

  // She first turns away from the row of hills, so the tops are only passed in the middle of a
  // drag.
  tab.key_down("left")
  wait(1s)
  tab.key_up("left")
  tab.press("l")
  for _ in 0..2 { turn_about(tab) }
  tab.press("l")
  expect report(tab)[1] == advice
  tab.press("n")
  cells = tab.texts(css("dialog td"))
  expect cells[..3] == ["Top 3", height, "Could be"]
  expect cells.size == 4 * noted and cells.count(cell => cell == "No") == noted - 1
}

test "a row gives the way once its top is measured, and Walk there goes to it" {
  set_time_limit(3m)
  tab = set_out()
  for key in ["l", "c", "n"] { tab.press(key) }
  expect rows(tab) == ["Top 1 At least 201 ft Could be"] and watch(tab)[0] == "08:40"

  // It's 800 feet along and 400 up.
  for key in ["escape", "l", "n"] { tab.press(key) }
  expect rows(tab) == ["Top 1 600 to 649 ft Could be E, 0.2 miles, at least 19 min Walk there"]
  expect tab.has_text(css("dialog"), "ground that reaches 600 ft")
  tab.click(in_row("Top 1", css("button")))
  expect tab.count(css("dialog")) == 0

  wait(2s)
  tab.click("Stop")
  wait(2s)
  expect watch(tab)[0] == "08:42"
  tab.press("n")
  tab.click(in_row("Top 1", css("button")))
  wait_for_halt(tab)
  tab.press("n")
  expect rows(tab) == ["Top 1 600 ft, climbed No Here"] and watch(tab)[0] == "08:59"
}

// She's on a stack of 200 feet. A mile to the north, over the sea, is a row of a hundred more,
// which is more tops than an island has. The last is too high to climb in a day.
data Stacks {}

Stacks is Geology {
  fn raise(self, _seed: Seed) -> Geology.raise {
    var grid = List.filled(107, List.filled(paintable_row, u16(0)))
    for n in 0..99 { grid[0][2 * n] = u16(1000 + 10 * n) }
    (grid[0][200], grid[106][100]) = (15_000, 200)
    :ok(Plan { land: samples.island(grid), start: Spot { x: 5050, y: 5350 }, bearing: 90.0 })
  }
}

test "on a phone, a long notebook cuts nothing off, and the keys reach every row"
    with Geology = Stacks {} {
  set_time_limit(3m)
  tab = set_out()
  for key in ["c", "l"] { tab.press(key) }
  turn_about(tab)
  tab.resize(360, 640)
  tab.press("n")
  expect rows(tab).size == 101 and rows(tab).last() == "Top 1 200 ft, climbed No Here"
  expect rows(tab)[0].ends_with(
    "15,000 to 15,049 ft Could be NE, 1.4 miles, at least 9 h 09 min Not before dark Walk there"
  )
  expect rows(tab).count(row => row.contains("Not before dark")) == 1
  expect not tab.overflows_horizontally(css("dialog, dialog :is(.tops, td, p)"))
  for box in tab.bounding_boxes(css("dialog td button")) {
    expect box.x + box.width <= 360.0 and box.height >= 44.0
  }

  // The first stop is the table itself, where the keys scroll to the rows that have no button.
  for key in ["tab", "End"] { tab.press(key) }
  expect becomes_true(5s, () => tab.bounding_box(css("dialog td", text: "Here")).y < 620.0)
  for row in 1..=100 {
    tab.press("tab")
    button = css("dialog tbody tr:nth-child({row}) button")
    expect tab.is_focused(button) and 0.0 <= tab.bounding_box(button).y <= 640.0 - 44.0
  }

  // The top that's too far can still be walked to, as far as the water.
  for key in ["escape", "n", "tab", "tab", "enter"] { tab.press(key) }
  expect tab.is_visible("Stop") and altimeter(tab)[1] == "Facing NE"
  wait_for_halt(tab)
  expect tab.is_visible("There's water in the way.")
}
