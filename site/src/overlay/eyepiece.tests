import test_tabs { BoundingBox, BrowserTab, css, wait }
import ../island/geology { Geology }
import ../island/island { generate }
import ../outing {
  FourHills, Ridge, altimeter, ink_at, level_zoom, open_on_phone, phones, pixels_a_degree, report,
  turn_level, wait_for_halt, walk_on,
}
import ../rules/compass { bearing_to, point_of, turn_between }
import ../rules/level
import ../rules/sight { can_see }

with test_tabs

// Finds the ring by its ink, going up from the card. A coarse search looks for its right side, and
// a fine one for the rest.
fn ring_row(tab: BrowserTab, x: F64, size: F64, color: Str) -> F64? {
  for side in reverse 0..tab.bounding_box(css(".report")).y.to_int_clamped() by 4 {
    if ink_at(tab, x + size, F64(side)) != color { continue }
    for row in side - 4..=side + 4 {
      sides = [(0.0, -size), (0.0, size), (-size, 0.0)]
      if sides.all(((across, down)) => ink_at(tab, x + across, F64(row) + down) == color) {
        return F64(row)
      }
    }
  }

  none
}

// The ring is `degrees` to the right of her aim. Returns where it settles.
fn expect_ring_drawn_uncovered(tab: BrowserTab, degrees: F64, size: F64, color: Str) -> (F64, F64) {
  wait(500ms)
  stage = tab.bounding_box(css(".stage"))
  x = stage.width / 2.0 + degrees * pixels_a_degree(tab, zoom: level_zoom)
  y = ring_row(tab, x, size, color) else panic("there's no whole ring above the card")
  reach = size + 3.0
  ring = BoundingBox { x: x - reach, y: y - reach, width: 2.0 * reach, height: 2.0 * reach }
  for cover in tab.bounding_boxes(css(".report, .toolbar, .dial, .toast")) {
    expect not cover.overlaps(ring)
  }

  (x, y)
}

// Nothing but the level's hairs is drawn over the ground that's read.
fn expect_bare_ground(tab: BrowserTab, x: F64, y: F64, size: F64) {
  middle = tab.bounding_box(css(".stage")).width / 2.0
  probes = if size == 5.0 { [(-7.0, 7.0), (7.0, 7.0)] } else { [(-3.0, 2.0), (3.0, 2.0)] }
  for (across, down) in probes {
    ink = tab.color_at(css("#overlay"), x + across, y + down)
    expect ink.a == 0 or (x + across - middle).abs() < 2.0 or (ink.r > 150 and ink.g < 60)
  }
}

test "from island 7's Top 1 on a phone, every ring is in full view" {
  set_time_limit(15m)
  tab = open_on_phone(7, 844, 390)
  for button in ["Set out", "Cairn", "Level"] { tab.tap(button) }
  wait(1s)
  turn_level(tab, 361.0)
  for target in ["Notes", css("dialog tbody tr:first-child button")] { tab.tap(target) }
  wait_for_halt(tab)
  expect altimeter(tab)[0] == "2,589 ft"
  for button in ["Cairn", "Name it", "Level"] { tab.tap(button) }

  island = generate(7)
  range = island.range
  here = range.tops.first_where(top => top.height == 2589)?.spot else panic("Top 1 is there")
  in_sight = range.tops.filter(top => top.spot != here and can_see(range.land, here, top.spot))
  stops =
    in_sight.map(top => bearing_to(point_of(here), top.spot)) + List.filled_by(12, n => F64(30 * n))
  var bearing = bearing_to(point_of(island.start), here)
  for (width, height) in [(844, 390), (640, 360), (360, 640)] {
    tab.resize(width, height)
    wait(1s)
    var cards = List<Text>()
    for stop in stops.sorted_by(stop => stop) {
      turn_level(tab, turn_between(bearing, stop))
      bearing = stop
      reading = level.read(range, here, bearing) else continue
      size = if reading.top is none { 5.0 } else { 14.0 }
      (x, y) = expect_ring_drawn_uncovered(
        tab,
        turn_between(bearing, bearing_to(point_of(here), reading.spot)),
        size,
        color_of(reading.verdict),
      )
      expect_bare_ground(tab, x, y, size)
      cards.push("{altimeter(tab)[1]}: {report(tab).join(", ")}")
    }

    expect cards.has("Facing E: The skyline is below you, No top is in sight this way.")
    expect cards.any(card => {
      card.starts_with("Facing W: ")
        and card.ends_with("2,150 to 2,199 ft, It can't be the highest.")
    })
  }
}

test "on any phone, the ring is clear of the tallest card" with Geology = FourHills {} {
  set_time_limit(5m)
  tab = open_on_phone(5, 640, 360)
  tab.tap("Set out")
  walk_on(tab, times: 2)
  tab.press("c")
  tab.type("What's this peak called?", "W".repeat(24))
  tab.tap("Name it")
  walk_on(tab)
  for button in ["Cairn", "Name it", "Level"] { tab.tap(button) }
  wait(1s)
  turn_level(tab, 180.0)
  for (width, height) in phones {
    tab.resize(width, height)
    expect report(tab)
      == ["{"W".repeat(24)} is below you", "1,000 ft, climbed", "It can't be the highest."]
    _ = expect_ring_drawn_uncovered(tab, 0.0, 14.0, ice)
  }
}

test "on any phone, neither her cairn nor its notice covers what she reads from it"
    with Geology = FourHills {} {
  set_time_limit(5m)
  tab = open_on_phone(5, 640, 360)
  for button in ["Set out", "Level"] { tab.tap(button) }
  wait(1s)

  // This puts the stones between her and the first top.
  turn_level(tab, -25.0)
  for button in ["Cairn", "Level"] { tab.tap(button) }
  turn_level(tab, 25.0)
  for (width, height) in phones {
    tab.resize(width, height)
    tab.press("c")
    expect tab.is_visible("There's a cairn here already.")
    tab.press("l")
    (x, y) = expect_ring_drawn_uncovered(tab, 0.0, 14.0, amber)
    expect_bare_ground(tab, x, y, 14.0)
  }
}

// She stands at 200 feet and looks east, over a top of this height, to one of 746.
fn top_in_front(height: u16) -> Ridge { Ridge { posts: [(0, 200), (40, height), (80, 745)] } }

// She notes the nearer top, and then aims just to the right, for the higher.
fn expect_bare_top_behind(buttons: [Str]) {
  tab = open_on_phone(5, 844, 390)
  for button in buttons { tab.tap(button) }
  wait(1s)
  for degrees in [-1.0, 1.1] { turn_level(tab, degrees) }
  (x, y) = expect_ring_drawn_uncovered(tab, -0.1, 14.0, amber)
  expect_bare_ground(tab, x, y, 14.0)
}

test "a top's label doesn't cover the top behind it that she's reading"
    with Geology = top_in_front(420) {
  set_time_limit(3m)
  expect_bare_top_behind(["Set out", "Level"])
}

test "a top's cross doesn't cover the top behind it that she's reading"
    with Geology = top_in_front(458) {
  set_time_limit(3m)
  expect_bare_top_behind(["Set out", "Cairn", "Level"])
}
