// The sighting level, which says whether the ground that it's aimed at stands above the walker.
import ./arc { Arc }
import ./compass { bearing_to, direction, nearest_spot, point_of, turn_between }
import ./land { Land, Spot, spacing }
import ./range { Range }
import ./sight { can_see, eye_height, ground_toward, is_in_sight }

// The level settles on a top that's within this many degrees of its aim.
pub const aim_tolerance = 2.0

pub type Verdict = above | level | below

// `top` is none for a reading of the skyline, or of the ground that hides a top.
pub data Reading { spot: Spot, top: Size?, verdict: Verdict }

// The ground that's read is in sight, and the verdict compares it with the ground under her boots,
// and not with her eyes.
pub spec fn is_true_reading(range: Range, from: Spot, reading: Reading) -> Bool {
  rise = range.land.height(reading.spot) - range.land.height(from)
  is_in_sight(range.land, from, reading.spot)
    and (reading.verdict == :above) == (rise > 0)
    and (reading.verdict == :below) == (rise < 0)
    and if reading.top is some(id) { id < range.tops.size and range.tops[id].spot == reading.spot }
}

// Returns none if there's only sea that way.
pub fn read(range: Range, from: Spot, bearing: F64) -> Reading? {
  claim if result is some(reading) { is_true_reading(range, from, reading) }

  // Aimed near a top that's in sight or above her, it reads that top, or one that's as near to her
  // aim, or else some ground above her.
  claim every top in range.tops {
    is_wanted = is_in_sight(range.land, from, top.spot) or top.height > range.land.height(from)
    if is_wanted and is_aimed_at(from, bearing, top.spot) {
      settles_as_near(result, from, bearing, top.spot) or result?.verdict == :above
    }
  }

  // Aimed straight at a higher top, it shows something above her, even if that top is hidden.
  claim every top in range.tops {
    if top.height > range.land.height(from) and turn_to(from, bearing, top.spot) == 0.0 {
      result?.verdict == :above
    }
  }

  land = range.land
  tops = range.tops
  near = tops_near_aim(range, from, bearing)
  seen = near.first_where(id => can_see(land, from, tops[id].spot))
  usual = if seen is some(id) {
    some(reading_of(land, from, tops[id].spot, id))
  } else {
    read_skyline(range, from, bearing)
  }

  // If her aim is straight at a higher top, then the first in the list is higher too.
  prove every id, top in tops {
    if top.height > land.height(from) and turn_to(from, bearing, top.spot) == 0.0 {
      near.has(id) and tops[near[0]].height > land.height(from)
    }
  }

  if usual?.verdict == :above { return usual }

  // A low top mustn't draw the level away from higher ground that's nearer to her aim, and the
  // coarse search for the skyline mustn't step over it.
  nearest = near.first_where(id => id == seen or tops[id].height > land.height(from))
  if nearest is some(id) and id != seen { read_toward(range, from, id) } else { usual }
}

// The reading is of a top that's at least as near to her aim as this spot is.
spec fn settles_as_near(shown: Reading?, from: Spot, bearing: F64, spot: Spot) -> Bool {
  shown is some(reading)
    and reading.top is not none
    and turn_to(from, bearing, reading.spot).abs() <= turn_to(from, bearing, spot).abs()
}

// There can be one even if the level reads something else.
pub fn sees_top_near_aim(range: Range, from: Spot, bearing: F64) -> Bool {
  tops_near_aim(range, from, bearing).any(id => can_see(range.land, from, range.tops[id].spot))
}

// Reads toward each top that the level passes over, however close together they look.
pub fn sweep(range: Range, from: Spot, arc: Arc) -> List<Reading> {
  claim every reading in result { is_true_reading(range, from, reading) }
  claim every id, top in range.tops {
    if arc.passes(bearing_to(point_of(from), top.spot)) {
      (if is_in_sight(range.land, from, top.spot) {
        any reading in result { reading.top == id }
      })
        and if top.height > range.land.height(from) {
          any reading in result { reading.verdict == :above }
        }
    }
  }

  var readings = List<Reading>()
  for id, top in range.tops {
    if arc.passes(bearing_to(point_of(from), top.spot)) {
      readings.push(read_toward(range, from, id))
    }
  }

  readings
}

// Reads a top if it's in sight, and otherwise the ground that hides it.
fn read_toward(range: Range, from: Spot, id: Size) -> Reading {
  require id < range.tops.size
  claim is_true_reading(range, from, result)
  claim (result.top == id) == is_in_sight(range.land, from, range.tops[id].spot)
  claim if range.tops[id].height > range.land.height(from) { result.verdict == :above }

  target = range.tops[id].spot
  spot = ground_toward(range.land, from, target)
  reading_of(range.land, from, spot, if spot == target { id } else { none })
}

fn reading_of(land: Land, from: Spot, spot: Spot, top: Size?) -> Reading {
  rise = land.height(spot) - land.height(from)
  Reading { spot, top, verdict: if rise > 0 { :above } else if rise < 0 { :below } else { :level } }
}

// The tops within the tolerance, hidden or not, with the nearest to her aim first. Of tops that are
// dead in line, an aim to their left takes the lowest first, and any other aim the highest.
fn tops_near_aim(range: Range, from: Spot, bearing: F64) -> List<Size> {
  claim every id in result { id < range.tops.size }
  claim every id, top in range.tops { result.has(id) == is_aimed_at(from, bearing, top.spot) }
  claim every later in 0..result.size {
    every earlier in 0..later {
      (first, second) = (range.tops[result[earlier]], range.tops[result[later]])
      miss = turn_to(from, bearing, second.spot).abs()
      turn_to(from, bearing, first.spot).abs() <= miss
        and if miss == 0.0 { first.height >= second.height }
    }
  }

  var near = List<Size>()
  for id, top in range.tops {
    if is_aimed_at(from, bearing, top.spot) { near.push(id) }
  }

  near.sort_by(id => {
    top = range.tops[id]
    turn = turn_to(from, bearing, top.spot)
    (turn.abs(), if turn > 0.0 { top.height } else { -top.height })
  })

  near
}

fn is_aimed_at(from: Spot, bearing: F64, spot: Spot) -> Bool {
  spot != from and turn_to(from, bearing, spot).abs() < aim_tolerance
}

fn turn_to(from: Spot, bearing: F64, spot: Spot) -> F64 {
  turn_between(bearing, bearing_to(point_of(from), spot))
}

// The land that looks highest along a bearing. A coarse search proposes it, and `ground_toward`
// makes sure that it can be seen.
fn read_skyline(range: Range, from: Spot, bearing: F64) -> Reading? {
  claim if result is some(reading) { is_true_reading(range, from, reading) }

  land = range.land
  eye = land.height(from) + eye_height
  ahead = direction(bearing)
  var best: Spot? = none, steepest = -F64.infinity()
  for distance in 20..2 * land.side * spacing by 20 {
    spot = nearest_spot(point_of(from) + ahead * F64(distance))
    height = land.height(spot)
    slope = F64(height - eye) / F64(distance)
    if height > 0 and slope > steepest { (best, steepest) = (spot, slope) }
  }

  reading_of(land, from, ground_toward(land, from, try best), none)
}
