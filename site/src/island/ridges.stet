// The skeleton of a range: a few peaks, the ridges that join them, and the spurs that fall away.
// It's laid out to mislead. The peaks rise from one shore inland, the highest few are nearly level,
// and every ridge has shoulders.
import random { Rng }
import ../rules/compass { Point, direction }

const peak_count = 10
const contender_count = 5

// These are in feet, and places are measured from the middle of the island.
const peak_radius = 7000.0
const peak_gap = 3300.0

pub data Knot { at: Point, height: F64 }
pub data Crest { from: Knot, to: Knot }

// `foot` is the low end of the spur that the walk starts on, and `first_peak` is at its head.
pub data Skeleton { crests: List<Crest>, foot: Point, first_peak: Point }

pub fn skeleton(edit rng: Rng) -> Skeleton {
  // The walk starts on the sunny side.
  shore = direction(between(edit rng, 150.0, 240.0))
  peaks = place_peaks(edit rng, shore)
  var crests = List<Crest>()
  for i, peak in peaks {
    if peaks[..i].min_by(other => (other.at - peak.at).length()) is some(nearest) {
      add_ridge(edit crests, edit rng, nearest, peak)
    }

    turn = between(edit rng, 0.0, 120.0)
    for third in 0..3 {
      bearing = turn + 120.0 * F64(third) + between(edit rng, -25.0, 25.0)
      end = peak.at + direction(bearing) * between(edit rng, 2200.0, 3400.0)
      add_spur(edit crests, edit rng, peak, Knot { at: end, height: peak.height * 0.35 }, 2)
    }
  }

  foot = shore * 10_600.0
  add_spur(edit crests, edit rng, peaks[0], Knot { at: foot, height: 260.0 }, 3)
  Skeleton { crests, foot, first_peak: peaks[0].at }
}

fn between(edit rng: Rng, low: F64, high: F64) -> F64 { low + (high - low) * rng.float() }

// The peaks are in order from the shore inland.
fn place_peaks(edit rng: Rng, shore: Point) -> List<Knot> {
  var places: List<Point> = [
    shore * 6200.0 + shore.perpendicular() * between(edit rng, -1500.0, 1500.0),
  ]
  var gap = peak_gap
  while places.size < peak_count {
    place = direction(between(edit rng, 0.0, 360.0)) * (peak_radius * rng.float().sqrt())
    if places.all(other => (other - place).length() > gap) { places.push(place) }

    // The gap shrinks with each try, so there's always room in the end.
    gap -= 1.0
  }

  places[1..].sort_by(place => -place.dot(shore))
  top = between(edit rng, 2650.0, 2950.0)
  var peaks = List<Knot>()
  for i, at in places {
    rungs_down = F64(max(peak_count - contender_count - i, 0))
    peaks.push(Knot {
      at,
      height: top - 45.0 * rungs_down * rungs_down - between(edit rng, 0.0, 130.0),
    })
  }

  peaks
}

fn add_ridge(edit crests: List<Crest>, edit rng: Rng, from: Knot, to: Knot) {
  aside = (to.at - from.at).perpendicular() * between(edit rng, -0.2, 0.2)
  col = Knot {
    at: from.at.mix(to.at, between(edit rng, 0.4, 0.6)) + aside,
    height: min(from.height, to.height) - between(edit rng, 260.0, 750.0),
  }

  add_spur(edit crests, edit rng, from, col, 1)
  add_spur(edit crests, edit rng, to, col, 1)
}

// A crest that falls by steps. Each shoulder has a dip behind it, so from below it looks like a
// summit.
fn add_spur(edit crests: List<Crest>, edit rng: Rng, head: Knot, foot: Knot, shoulders: Int) {
  along = foot.at - head.at
  var last = head
  for n in 1..=shoulders {
    share = (F64(n) + between(edit rng, -0.1, 0.25)) / F64(shoulders + 1)
    shoulder = Knot {
      at: head.at + along * share + along.perpendicular() * between(edit rng, -0.1, 0.1),
      height: head.height + (foot.height - head.height) * share + 40.0,
    }

    dip = Knot {
      at: last.at.mix(shoulder.at, 0.62),
      height: shoulder.height - between(edit rng, -40.0, 110.0),
    }

    crests.push(Crest { from: last, to: dip })
    crests.push(Crest { from: dip, to: shoulder })
    last = shoulder
  }

  crests.push(Crest { from: last, to: foot })
}

pub fn Crest.nearest_to(self, place: Point) -> Knot {
  along = @to.at - @from.at
  share = ((place - @from.at).dot(along) / along.length_squared()).clamp(0.0, 1.0)
  Knot { at: @from.at + along * share, height: @from.height + (@to.height - @from.height) * share }
}
