import ./samples { ridge, surveyed }
import ./units { number_in }

type Feet = Int where 400 <= it <= 4000
type Shortfall = Int where 0 <= it <= 6

test "however close its rivals, the summit has one height, and no other peak reads as high" (
  height: Feet,
  rivals: [Shortfall; 3],
  units: Units,
) {
  var heights: List<u16> = [u16(height)]
  for less in rivals { heights.extend([0, u16(height - less)]) }
  range = surveyed(ridge(heights))
  summit = height_of(range, range.highest(), units)
  expect prominence_of(range, range.highest(), units) == summit
  for id in range.peaks()[1..] {
    expect number_in(height_of(range, range.tops[id], units)) < number_in(summit)
  }
}
