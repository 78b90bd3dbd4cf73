// How the closing page writes a peak's height and its prominence.
import ./range { Range, Top }
import ./units { Units }

// No other peak may read as high as the summit.
pub fn height_of(range: Range, peak: Top, units: Units) -> Text {
  claim if units == :feet { result == "{peak.height.with_commas()} ft" }

  rivals = if peak == range.highest() { range.peaks() } else { [range.summit] }
  units.height_among(peak.height, rivals.map(id => range.tops[id].height))
}

pub fn prominence_of(range: Range, peak: Top, units: Units) -> Text {
  claim if peak != range.highest() { result == units.height(peak.prominence) }

  if peak == range.highest() {
    height_of(range, peak, units)
  } else {
    units.height(peak.prominence)
  }
}

// The summit's prominence is its whole height, so the two never read differently.
pub proof fn summit_has_one_height(range: Range, units: Units) {
  claim prominence_of(range, range.highest(), units) == height_of(range, range.highest(), units)
}
