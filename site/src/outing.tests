// The island that the page tests walk on, and the steps that they share.
//
// Its hills are in a row from west to east, and every slope is one in two. She starts at x = 700,
// 200 feet up and facing east.
//
//   x             1500   2900   4900   7700
//   height         600   1000   1301    900
//   next col       450    650    400
//   prominence     150    350   1301    500
import test_tabs { BrowserTab, becomes_true, css, open_blank_tab, wait }
import ./island/geology { Geology }
import ./island/island { Plan, Seed }
import ./rules/land { Spot }
import ./rules/samples { cones }

pub data FourHills {}

pub FourHills is Geology {
  fn raise(self, _seed: Seed) -> Geology.raise {
    land = cones([(1500, 600), (2900, 1000), (4900, 1300), (7700, 900)])
    :ok(Plan { land, start: Spot { x: 700, y: 2000 }, bearing: 90.0 })
  }
}

pub fn set_out() -> BrowserTab {
  tab = open_blank_tab()
  tab.resize(800, 600)
  tab.set_frame_rate(4)
  tab.visit("/?island=5")
  wait(1s)
  tab.click("Set out")
  tab
}

// The smallest phones each way up, some common ones, the longest and the squarest, and tablets.
pub const phones: List<(Int, Int)> = [
  (320, 568), (320, 720), (360, 568), (360, 640), (390, 673), (412, 915), (540, 568), (768, 1024),
  (640, 360), (640, 480), (740, 360), (844, 390), (932, 360), (1200, 360), (700, 673), (1180, 820),
]

// Opens an island on a touch screen, where the words and the buttons are larger.
pub fn open_on_phone(island: Int, width: Int, height: Int) -> BrowserTab {
  tab = open_blank_tab()
  tab.add_touch_screen()
  tab.resize(width, height)
  tab.set_frame_rate(4)
  tab.visit("/?island={island}")
  wait(1s)
  tab
}

pub fn watch(tab: BrowserTab) -> List<Text> { tab.texts(css(".watch :is(strong, small)")) }
pub fn altimeter(tab: BrowserTab) -> List<Text> { tab.texts(css(".altimeter :is(strong, small)")) }
pub fn report(tab: BrowserTab) -> List<Text> { tab.texts(css(".report :is(h2, p)")) }

// Walks straight ahead until something stops her, this many times.
pub fn walk_on(tab: BrowserTab, times: Int = 1) {
  for _ in 0..times {
    tab.click("Walk")
    wait_for_halt(tab)
  }
}

pub fn wait_for_halt(tab: BrowserTab) {
  while tab.is_visible("Stop") { wait(2s) }
}

// Drags the view, which at this size moves 415 pixels for 45 degrees.
pub fn turn_about(tab: BrowserTab) {
  for _ in 0..4 {
    tab.point_at(css(".stage"), 200.0, 250.0)
    tab.pointer_down()
    tab.point_at(css(".stage"), 614.7, 250.0)
    tab.pointer_up()
  }
}

pub fn ink_at(tab: BrowserTab, x: F64, y: F64) -> Text {
  color = tab.color_at(css("#overlay"), x, y)
  if color.a == 0 { "none" } else { "#{color.r.hex(2)}{color.g.hex(2)}{color.b.hex(2)}" }
}

pub fn finish(tab: BrowserTab) {
  tab.click("Finish")
  tab.click("Finish here")
}

// Chooses "Feet" or "Metres" in the help.
pub fn switch_to(tab: BrowserTab, units: Str) {
  tab.press("?")
  tab.click(units)
  tab.press("escape")
}
