// The island that the page tests walk on, and the steps that they share.
//
// Its hills are in a row from west to east, and every slope is one in two. She starts at x = 700,
// 200 feet up and facing east.
//
//   x             1500   2900   4900   7700
//   height         600   1000   1301    900
//   next col       450    650    400
//   prominence     150    350   1301    500
import test_tabs { BrowserTab, becomes_true, css, open_blank_tab, wait }
import ./island/geology { Geology }
import ./island/island { Plan, Seed }
import ./rules/land { Spot }
import ./rules/samples { cones }

pub data FourHills {}

pub FourHills is Geology {
  fn raise(self, _seed: Seed) -> Geology.raise {
    land = cones([(1500, 600), (2900, 1000), (4900, 1300), (7700, 900)])
    :ok(Plan { land, start: Spot { x: 700, y: 2000 }, bearing: 90.0 })
  }
}

pub fn set_out() -> BrowserTab {
  tab = open_blank_tab()
  tab.resize(800, 600)
  tab.set_frame_rate(4)
  tab.visit("/?island=5")
  wait(1s)
  tab
}

pub fn watch(tab: BrowserTab) -> List<Text> { tab.texts(css(".watch :is(strong, small)")) }
pub fn altimeter(tab: BrowserTab) -> List<Text> { tab.texts(css(".altimeter :is(strong, small)")) }
