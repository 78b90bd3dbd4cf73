// The closing page's figures: each peak's rank, height and prominence, and how far short she fell.
// In metres, a figure gets a decimal if the summit would otherwise look level with lower ground.
// That's decided here, and nowhere else.
import ./range { Range, Top }
import ./units { Units, with_decimal }

pub data RankedPeak { id: Size, rank: Int, top: Top }

// From the highest down, so the summit's rank is 1.
pub fn ranked_peaks(range: Range) -> List<RankedPeak> {
  ids = range.peaks()
  List.filled_by(ids.size, i => RankedPeak { id: ids[i], rank: i + 1, top: range.tops[ids[i]] })
}

// No other peak may read as high as the summit.
pub fn height_of(range: Range, peak: Size, units: Units) -> Text {
  claim if units == :feet { result == "{range.tops[peak].height.with_commas()} ft" }

  rivals = if peak == range.summit { range.peaks() } else { [range.summit] }
  height_among(range.tops[peak].height, rivals.map(id => range.tops[id].height), units)
}

pub fn prominence_of(range: Range, peak: Size, units: Units) -> Text {
  claim if peak != range.summit { result == units.height(range.tops[peak].prominence) }

  if peak == range.summit {
    height_of(range, peak, units)
  } else {
    units.height(range.tops[peak].prominence)
  }
}

// The summit's prominence is its whole height, so the two never read differently.
pub proof fn summit_has_one_height(range: Range, units: Units) {
  claim prominence_of(range, range.summit, units) == height_of(range, range.summit, units)
}

// The height where she ended, which mustn't read as the summit's.
pub fn height_reached(feet: Int, summit: Int, units: Units) -> Text {
  claim if units == :feet { result == "{feet.with_commas()} ft" }

  height_among(feet, [summit], units)
}

// How far the summit is above her. A foot never reads as nothing.
pub fn shortfall(feet: Int, summit: Int, units: Units) -> Text {
  claim if units == :feet { result == "{(summit - feet).with_commas()} ft" }

  if units.confuses(feet, summit) { return with_decimal(summit - feet) }
  height_among(summit - feet, [0], units)
}

// A height, with a decimal if without one it would read the same as one of its rivals.
fn height_among(feet: Int, rivals: [Int], units: Units) -> Text {
  claim if units == :feet { result == "{feet.with_commas()} ft" }

  is_confused = rivals.any(rival => units.confuses(feet, rival))
  if is_confused { with_decimal(feet) } else { units.height(feet) }
}
