// The closing panorama of a generated island, as a phone shows it.
import test_tabs { css, wait }
import vectors { vec2 }
import ../flight { Flight }
import ../island/island { Seed, generate }
import ../outing { finish, ink_at, open_on_phone }
import ../paint/camera { Camera, Projected }
import ../paint/painter { Scene }
import ../rules/compass { point_of }
import ../rules/day { Day }
import ./ink { amber, chalk }

pub fn closing_camera(flight: Flight, width: F64, height: F64, sky: F64) -> Camera {
  camera = Camera {
    position: vec2(0.0, 0.0),
    altitude: 0.0,
    bearing: 0.0,
    tilt: 0.0,
    focal: 1.0,
    width,
    height,
  }

  flight.scene(Scene { camera, day_gone: 0.0 }, sky: sky).camera
}

pub fn tips_of(day: Day, camera: Camera) -> List<Projected> {
  peaks = day.range.peaks().map(id => day.range.tops[id])
  peaks.map(peak => camera.project(point_of(peak.spot), F64(peak.height)))
}

pub fn day_on(seed: Seed) -> Day {
  island = generate(seed)
  Day(Frozen.of(island.range), island.start)
}

pub fn arrived(day: Day) -> Flight {
  var flight = Flight(day.range, true)
  flight.advance(1.0)
  flight
}

test "on a phone, no label dims a tip on island 20836, 20831 or 7" with test_tabs {
  set_time_limit(5m)
  (seed, width, height) = each((20_836, 360, 640), (20_831, 360, 640), (7, 320, 568))
  tab = open_on_phone(seed, width, height)
  tab.set_reduced_motion(true)
  for button in ["Set out", "Cairn"] { tab.tap(button) }

  // The cairn's notice would lie across the range.
  expect tab.is_visible(css(".toast"))
  finish(tab)
  wait(1s)
  expect not tab.is_visible(css(".toast"))
  (day, stage) = (day_on(seed), tab.bounding_box(css(".stage")))

  // Each of these needs five rows of labels, which take 149 pixels of sky.
  tips = tips_of(day, closing_camera(arrived(day), stage.width, stage.height.round(), 149.0))
  for units in ["Feet", "Metres"] {
    tab.tap(units)
    wait(1s)
    for rank, tip in tips {
      expect ink_at(tab, tip.x, tip.y + 1.0) == if rank == 0 { amber } else { chalk }
    }
  }
}
