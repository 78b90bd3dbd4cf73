import ../island/island { generate }
import ../rules/compass { nearest_spot, point_of }
import ../rules/land { Spot }
import ../rules/sight { can_see, eye_height }
import ./profile { Profile }

fn camera_at(land: Land, spot: Spot, bearing: F64) -> Camera {
  altitude = F64(land.exact_height(spot)) / 50.0 + F64(eye_height)
  Camera {
    position: point_of(spot),
    altitude,
    bearing,
    tilt: 0.0,
    focal: 200.0,
    width: 200.0,
    height: 200.0,
  }
}

// A pyramid of 1,006 feet in the middle of the grid, whose sides fall a foot in two.
fn pyramid() -> Land {
  heights = List.filled_by(512 * 512, post => {
    u16(max(1006 - 25 * max((post % 512 - 256).abs(), (post / 512 - 256).abs()), 0))
  })

  Land { side: 512, heights }
}

test "a pyramid is painted where geometry puts it" {
  var painter = new_painter(pyramid())
  scene = Scene { camera: camera_at(pyramid(), Spot { x: 12_800, y: 16_800 }, 0.0), day_gone: 0.4 }
  bytes = paint(edit painter, scene, 0, 200, 200)

  // Its tip is 1,000 feet up and 4,000 away, so 50 rows above the horizon. Only the sky is blue.
  (x, y, is_sky) =
    each((100, 47, true), (100, 54, false), (60, 60, true), (60, 90, false), (140, 90, false))
  pixel = (y * 200 + x) * 4
  expect (bytes[pixel + 2] > bytes[pixel + 1]) == is_sky
}

test "a strip is the same as those columns of the whole picture" {
  var painter = new_painter(pyramid())
  scene = Scene { camera: camera_at(pyramid(), Spot { x: 9000, y: 16_800 }, 40.0), day_gone: 0.9 }
  whole = paint(edit painter, scene, 0, 200, 200)
  strip = paint(edit painter, scene, 150, 50, 200)
  for y in 0..200 {
    expect strip[y * 200..(y + 1) * 200] == whole[y * 800 + 600..(y + 1) * 800]
  }
}

test "the painted ground is the ground that the rules use, and is what they say she can see" {
  set_time_limit(120s)
  range = generate(1).range
  painter = new_painter(range.land)
  var painted = 0, seen = 0
  for id in range.peaks() {
    from = range.tops[id].spot
    for bearing in 0..360 by 45 {
      camera = camera_at(range.land, from, F64(bearing))
      var profile = Profile(camera, 200)
      profile.trace(painter.heights, 0.0, camera, direction(camera.bearing).to_f32())
      for row in profile.skyline..200 by 4 {
        if profile.row_altitudes[row] < 1.0 { continue }
        spot = nearest_spot(
          camera.position + direction(camera.bearing) * F64(profile.row_distances[row])
        )
        expect F64(range.land.height(spot)).is_near(F64(profile.row_altitudes[row]), 20.0)
        painted += 1
        if can_see(range.land, from, spot) { seen += 1 }
      }
    }
  }

  // The painter samples up to 50 feet apart, so the two may differ where a sight line grazes.
  expect painted > 1000 and seen * 100 >= painted * 95
}
