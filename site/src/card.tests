import ./rules/compass { bearing_to, point_of, turn_between }
import ./rules/day { Day }
import ./rules/land { Spot }
import ./rules/samples { ridge, surveyed }
import ./rules/sight_model { has_clear_line }

type Across = Int where 48 <= it <= 52

// The tops of a ridge are nearly in line. Each hill has a brow, which may hide its top.
test "the card says that a top is in sight just when one within two degrees has a clear line" (
  hills: [(u8, u8); 4],
  y: Across,
) {
  var heights: List<u16> = [400]
  for (brow, rise) in hills {
    heights.extend([0, 0, 300 + u16(brow), 300 + u16(brow) + rise / 8])
  }

  range = Frozen.of(surveyed(ridge(heights)))
  for here in range.tops.map(top => Spot { x: top.spot.x, y }) {
    seen = range.tops.filter(top => top.spot != here and has_clear_line(range.land, here, top.spot))
    for aim in [0.0, 87.5, 89.5, 90.0, 91.5, 268.5, 270.0, 270.5, 272.5] {
      var walker = Walker(Day(range, here), aim)
      walker.go(:sighting)
      Card { heading, detail, .. } = Card.of(walker, :feet)
      expect (heading.starts_with("Top ") or detail.starts_with("A top is in sight"))
        == seen.any(top => turn_between(aim, bearing_to(point_of(here), top.spot)).abs() < 2.0)
    }
  }
}

test "with only sea ahead, there's nothing to read" {
  var walker = Walker(Day(Frozen.of(surveyed(ridge([500]))), Spot { x: 99, y: 50 }), 90.0)
  walker.go(:sighting)
  expect Card.of(walker, :feet).heading == "Open sea"
}
