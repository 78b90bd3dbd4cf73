import random
import vectors { vec2 }
import ./island/island { generate }
import ./outing { phones }
import ./rules/day { Day }

// She has walked a little from this spot, so that she's between two whole feet.
fn sighting_near(day: Day, bearing: F64) -> Walker {
  var walker = Walker(day, bearing)
  walker.go(:forward)
  _ = walker.advance(0.01, 0.0)
  walker.go(:sighting)
  walker
}

// The ring is 17 pixels in radius, with its outline.
fn expect_gaze_to_settle_on_ring(walker: Walker, width: F64, height: F64, controls_top: F64) {
  spot = walker.reading?.spot else return
  var gaze = Gaze(walker)
  gaze.look_up(0.5)
  for _ in 0..20 {
    gaze.follow(walker, 0.1, Viewport { width, height, controls_top })
  }

  at = gaze.camera(walker, width, height)
    .project(point_of(spot), F64(walker.day.range.land.height(spot)))
  expect vec2(at.x - width / 2.0, at.y - height / 2.0).length() + 17.0
    < min(width * 0.48, height * 0.39)
  expect at.y + 17.0 < controls_top
}

test "wherever she stands and aims, the ring settles inside the eyepiece and above the card" {
  set_time_limit(5m)
  range = Frozen.of(generate(1).range)
  var rng = random.new(1)
  var walkers = List<Walker>()
  for top in range.tops {
    walkers.push(sighting_near(Day(range, top.spot), 360.0 * rng.float()))
  }

  while walkers.size < 400 {
    spot = Spot { x: rng.below(25_000), y: rng.below(25_000) }
    if range.land.height(spot) > 0 {
      walkers.push(sighting_near(Day(range, spot), 360.0 * rng.float()))
    }
  }

  // Here the ground that's read is only six feet away, and well to one side of her aim.
  var close = Walker(Day(range, Spot { x: 15_727, y: 7667 }), 213.6)
  close.go(:sighting)
  expect close.reading is some(reading) and distance_to(close.day.position, reading.spot) < 6.0
  walkers.push(close)

  // The card and the buttons take from 140 pixels to 250.
  for walker in walkers {
    for (width, height) in phones {
      controls_top = F64(height - 140 - rng.below(111))
      expect_gaze_to_settle_on_ring(walker, F64(width), F64(height), controls_top)
    }
  }
}
