// The islands that the page tests walk on, and the steps that they share.
//
// Most use four hills in a row from west to east, whose every slope is one in two. She starts at
// x = 700, 200 feet up and facing east.
//
//   x             1500   2900   4900   7700
//   height         600   1000   1301    900
//   next col       450    650    400
//   prominence     150    350   1301    500
import test_tabs { BrowserTab, becomes_true, css, open_blank_tab, wait }
import ./island/geology { Geology }
import ./island/island { Plan, Seed }
import ./rules/land { Spot, island_side }
import ./rules/samples { along_ridge, cones, ridge }

pub data FourHills {}

pub FourHills is Geology {
  fn raise(self, _seed: Seed) -> Geology.raise {
    land = cones([(1500, 600), (2900, 1000), (4900, 1300), (7700, 900)])
    :ok(Plan { land, start: Spot { x: 700, y: 2000 }, bearing: 90.0 })
  }
}

// A sample island has a post of sea at each end of its rows. With rows this long, it's of the one
// size that the painter can paint.
pub const paintable_row = island_side - 2

// A ridge that's under the sea but for these posts, each given as its number from the west and its
// height. She starts on post 0, facing east.
pub data Ridge { posts: List<(Int, u16)> }

pub Ridge is Geology {
  fn raise(self, _seed: Seed) -> Geology.raise {
    var heights = List.filled(paintable_row, u16(0))
    for (n, height) in @posts { heights[n] = height }
    :ok(Plan { land: ridge(heights), start: along_ridge(0), bearing: 90.0 })
  }
}

// Opens the page, and waits for its island. On a touch screen the words and the buttons are larger.
pub fn open_island(
  island: Int,
  width: Int = 800,
  height: Int = 600,
  has_touch: Bool = false,
) -> BrowserTab {
  tab = open_blank_tab()
  if has_touch { tab.add_touch_screen() }
  tab.resize(width, height)
  tab.set_frame_rate(4)
  tab.visit("/?island={island}")
  wait(1s)
  tab
}

pub fn open_on_phone(island: Int, width: Int, height: Int) -> BrowserTab {
  open_island(island, width: width, height: height, has_touch: true)
}

pub fn set_out(island: Int = 5, width: Int = 800, height: Int = 600) -> BrowserTab {
  tab = open_island(island, width: width, height: height)
  tab.click("Set out")
  tab
}

// The smallest phones each way up, some common ones, the longest and the squarest, and tablets.
pub const phones: List<(Int, Int)> = [
  (320, 568), (320, 720), (360, 568), (360, 640), (390, 673), (412, 915), (540, 568), (768, 1024),
  (640, 360), (640, 480), (740, 360), (844, 390), (932, 360), (1200, 360), (700, 673), (1180, 820),
]

pub fn watch(tab: BrowserTab) -> List<Text> { tab.texts(css(".watch :is(strong, small)")) }
pub fn altimeter(tab: BrowserTab) -> List<Text> { tab.texts(css(".altimeter :is(strong, small)")) }
pub fn report(tab: BrowserTab) -> List<Text> { tab.texts(css(".report :is(h2, p)")) }

// Walks straight ahead until something stops her, this many times.
pub fn walk_on(tab: BrowserTab, times: Int = 1) {
  for _ in 0..times {
    tab.click("Walk")
    wait_for_halt(tab)
  }
}

pub fn wait_for_halt(tab: BrowserTab) {
  while tab.is_visible("Stop") { wait(2s) }
}

// That's 0.35 minutes of her day.
pub fn walk_for_a_frame(tab: BrowserTab) {
  tab.key_down("up")
  wait(250ms)
  tab.key_up("up")
}

// Each round is a cairn and a frame of walking, which take 10.35 minutes.
pub fn spend_daylight(tab: BrowserTab, rounds: Int) {
  for _ in 0..rounds {
    tab.press("c")
    walk_for_a_frame(tab)
  }
}

// Drags the landscape by so many pixels, from the side that leaves the most room.
pub fn drag(tab: BrowserTab, right: F64, down: F64 = 0.0) {
  stage = css(".stage")
  (x, y) = (if right < 0.0 { tab.bounding_box(stage).width - 30.0 } else { 30.0 }, 110.0)
  tab.point_at(stage, x, y)
  tab.pointer_down()

  // A drag of a few pixels wouldn't count as one, so it begins with a longer move.
  if right.abs() + down.abs() < 10.0 { tab.point_at(stage, x + 20.0, y) }
  tab.point_at(stage, x + right, y + down)
  tab.pointer_up()
}

// The level magnifies by this much, once it has had a moment to reach her eye.
pub const level_zoom = 2.0

pub fn pixels_a_degree(tab: BrowserTab, zoom: F64 = 1.0) -> F64 {
  stage = tab.bounding_box(css(".stage"))
  zoom * max(stage.width * 0.66, stage.height * 0.6) * 1.0.to_radians()
}

// Turns her to the right by equal drags, which fit the view and are of 45 degrees at most.
pub fn turn(tab: BrowserTab, degrees: F64, zoom: F64 = 1.0) {
  pixels = degrees * pixels_a_degree(tab, zoom: zoom)
  room = tab.bounding_box(css(".stage")).width - 60.0
  drags = max(degrees.abs() / 45.0, pixels.abs() / room).ceil()
  for _ in 0..drags.to_int_clamped() { drag(tab, -pixels / drags) }
}

pub fn turn_about(tab: BrowserTab) { turn(tab, -180.0) }
pub fn turn_level(tab: BrowserTab, degrees: F64) { turn(tab, degrees, zoom: level_zoom) }

// Raises the level, and turns a little more than right round.
pub fn sweep(tab: BrowserTab) {
  tab.press("l")
  wait(1s)
  turn_level(tab, 380.0)
}

// Takes "Walk there" in the open notebook's first row.
pub fn walk_to_first_row(tab: BrowserTab) {
  tab.click(css("dialog tbody tr:first-child button"))
  wait_for_halt(tab)
}

pub fn ink_at(tab: BrowserTab, x: F64, y: F64) -> Text {
  color = tab.color_at(css("#overlay"), x, y)
  if color.a == 0 { "none" } else { "#{color.r.hex(2)}{color.g.hex(2)}{color.b.hex(2)}" }
}

// Whether all of something is within the dialog's frame, and so needs no scrolling to.
pub fn is_in_view(tab: BrowserTab, target: Str) -> Bool {
  (dialog, box) = (tab.bounding_box(css("dialog")), tab.bounding_box(target))
  dialog.y <= box.y and box.y + box.height <= dialog.y + dialog.height
}

pub fn finish(tab: BrowserTab) {
  tab.click("Finish")
  tab.click("Finish here")
}

// Chooses "Feet" or "Metres" in the help.
pub fn switch_to(tab: BrowserTab, units: Str) {
  tab.press("?")
  tab.click(units)
  tab.press("escape")
}
