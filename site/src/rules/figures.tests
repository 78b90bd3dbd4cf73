import ./samples { ridge, surveyed }

fn number_in(figure: Str) -> F64 {
  figure.cut(' ').0.replace(",", "").to_float() else panic("that isn't a height")
}

type Feet = Int where 400 <= it <= 4000
type Shortfall = Int where 0 <= it <= 6

test "however close its rivals, the summit has one height, and no other peak reads as high" (
  height: Feet,
  rivals: [Shortfall; 3],
  units: Units,
) {
  var heights: List<u16> = [u16(height)]
  for less in rivals { heights.extend([0, u16(height - less)]) }
  range = surveyed(ridge(heights))
  summit = height_of(range, range.summit, units)
  expect prominence_of(range, range.summit, units) == summit
  for id in range.peaks()[1..] {
    expect number_in(height_of(range, id, units)) < number_in(summit)
  }
}

test shortfall {
  2716, 2717, Units.feet   => "1 ft"
  2589, 2716, Units.metres => "39 m"
  2714, 2716, Units.metres => "1 m"
  2715, 2717, Units.metres => "0.6 m"
  2714, 2715, Units.metres => "0.3 m"
}

test "lower ground always reads lower than the summit, and by more than nothing" {
  for units in Units.all {
    for summit in 301..4000 {
      for feet in summit - 5..summit {
        expect number_in(height_reached(feet, summit, units))
          < number_in(height_among(summit, [feet], units))
        expect number_in(shortfall(feet, summit, units)) > 0.0
      }
    }
  }
}

test "the peaks are ranked from the highest down, and a shoulder has no rank" {
  range = surveyed(ridge([800, 500, 2000, 500, 801, 100, 700]))
  expect ranked_peaks(range).map(peak => (peak.rank, peak.id, peak.top.height))
    == [(1, 1, 2001), (2, 2, 801), (3, 3, 700)]
}
