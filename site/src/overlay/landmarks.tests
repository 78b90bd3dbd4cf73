import test_tabs { BrowserTab, css, wait }
import ../island/geology { Geology }
import ../outing { FourHills, ink_at, set_out, turn_about, walk_on }

with test_tabs, Geology = FourHills {}

// How many pixels are inked, to the nearest three, down a line just beside the middle of the view.
fn ink_ahead(tab: BrowserTab) -> Int {
  wait(3s)
  var inked = 0
  for y in 150..420 by 3 {
    if tab.color_at(css("#overlay"), 412.0, F64(y)).a > 0 { inked += 3 }
  }

  inked
}

test "a top is labeled only once it's sighted, and only while it's in sight" {
  set_time_limit(3m)
  tab = set_out()
  walk_on(tab)
  expect ink_ahead(tab) == 0
  tab.press("l")
  tab.press("l")

  // A label is 23 pixels high, and this one's stalk is amber, since the top could be the highest.
  expect ink_ahead(tab) == 24
  stalk = tab.color_at(css("#overlay"), 400.0, 228.0)
  expect stalk.r > stalk.b + 100

  // Back down the slope, the first top hides the second, and has itself been crossed off.
  tab.key_down("down")
  wait(1s)
  tab.key_up("down")
  expect ink_ahead(tab) == 0
}

test "a shoulder that she has stood on has a blue cross, and no label" {
  set_time_limit(3m)
  tab = set_out()
  walk_on(tab)
  tab.key_down("down")
  wait(1s)
  tab.key_up("down")
  expect ink_ahead(tab) == 0
  expect List.filled_by(135, n => ink_at(tab, 400.0, F64(150 + 2 * n))).has(ice)
}

test "a cairn on a slope is labeled when she looks back at it" {
  set_time_limit(3m)
  tab = set_out()
  tab.key_down("up")
  wait(5s)
  tab.key_up("up")
  tab.press("c")
  turn_about(tab)
  walk_on(tab)
  expect tab.is_visible("There's water in the way.") and ink_ahead(tab) == 0
  turn_about(tab)
  expect ink_ahead(tab) == 24
}

test "only the cross or the small cairn of the ground that's read may touch the level's ring" {
  (read_spot, other) = (Spot { x: 0, y: 0 }, Spot { x: 50, y: 0 })
  (spot, x, stone, crosses, piles) = each(
    (read_spot, 100.0, 2.4, 1, 1),
    (read_spot, 100.0, 2.5, 1, 0),
    (other, 100.0, 2.4, 0, 0),
    (other, 130.0, 2.5, 1, 1),
  )
  var marks = Landmarks {
    crosses: [Cross { spot, x, y: 91.0 }],
    piles: [Pile { spot, x, y: 100.0, stone }],
  }

  marks.uncover(read_spot, Frame.around(100.0, 100.0, ring_reach))
  expect marks.crosses.size == crosses and marks.piles.size == piles
}
