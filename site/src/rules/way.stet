// The way that the notebook gives from where she stands to a top.
import ./compass { bearing_to, distance_to, point_of }
import ./day { Day, daylight_minutes }
import ./stride { ascent_feet_a_minute, level_feet_a_minute }

// `minutes` is the least that the walk could take, and `is_too_far` says if that's more than the
// light left.
pub data Leg { bearing: F64, feet: F64, minutes: Int, is_too_far: Bool }

pub type Way = here | away(Leg)

// Returns none unless she has measured or climbed the top.
pub fn Way.to(day: Day, id: Size) -> Way? {
  spec known = day.notebook.note_or_blank(id)
  claim (result is not none) == (known.measured_from.size > 0 or known.is_climbed)
  claim if result is not none {
    (result is some(:here)) == (day.range.tops[id].spot == day.spot())
  }

  claim if day.top_here() == id { result is some(:here) }

  note = try day.notebook.notes.get(id)
  if not (note.is_measured() or note.is_climbed) { return none }
  (from, to) = (point_of(day.spot()), day.range.tops[id].spot)
  if to == day.spot() { return :here }

  feet = distance_to(from, to)
  minutes = least_time(feet, max(note.at_least - day.height(), 0))
  is_too_far = F64(minutes) > daylight_minutes - day.minutes
  :away(Leg { bearing: bearing_to(from, to), feet, minutes, is_too_far })
}

// In minutes, rounded down. It only divides once, so that two parts which add up to a whole minute
// can't fall just short of it.
fn least_time(feet_along: F64, feet_up: Int) -> Int {
  (along, up) = (level_feet_a_minute, ascent_feet_a_minute)
  minutes = (feet_along * up + F64(feet_up) * along) / (along * up)
  minutes.floor().to_int() else panic("no island is that large")
}
