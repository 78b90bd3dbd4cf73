// How the page words times, compass points, names, limits and ranks. A single height is worded by
// rules/units, and the closing page's figures by rules/figures.
import ./rules/day { Day, daylight_minutes }
import ./rules/notebook { Note }
import ./rules/units { Units }

const first_light = 8 * 60 + 30

pub fn clock(minutes_gone: F64) -> Text {
  minute = first_light + minutes_gone.floor().to_int_clamped(0, 24 * 60)
  "{(minute / 60).zero_pad(2)}:{(minute % 60).zero_pad(2)}"
}

pub fn light_left(minutes_gone: F64) -> Text {
  duration((daylight_minutes - minutes_gone.floor()).to_int_clamped(0, 24 * 60))
}

pub fn duration(minutes: Int) -> Text {
  if minutes < 60 { "{minutes} min" } else { "{minutes / 60} h {(minutes % 60).zero_pad(2)} min" }
}

pub fn compass_point(bearing: F64) -> Text {
  ["N", "NE", "E", "SE", "S", "SW", "W", "NW"][
    (bearing / 45.0).round().to_int_clamped().floor_mod(8)
  ]
}

pub fn name_of(day: Day, top: Size) -> Text {
  if day.cairn_at(day.range.tops[top].spot)?.name is some(name) { return name }
  if day.notebook.notes.get(top) is some(note) { "Top {note.number}" } else { "Unsighted" }
}

pub fn known_height(note: Note, units: Units) -> Text {
  most = note.at_most else return "At least {units.height(note.at_least)}"
  if note.is_climbed { return "{units.height(most)}, climbed" }
  if units.whole(note.at_least) == units.whole(most) { return units.height(most) }
  if note.at_least == 0 { return "At most {units.height(most)}" }
  "{units.whole(note.at_least).with_commas()} to {units.height(most)}"
}

pub fn ordinal(number: Int) -> Text {
  if number % 100 is 11..=13 or number % 10 is not 1..=3 { return "{number}th" }
  "{number}{["st", "nd", "rd"][number % 10 - 1]}"
}

expect [1, 2, 3, 4, 10, 12, 21].map(ordinal) == ["1st", "2nd", "3rd", "4th", "10th", "12th", "21st"]
expect clock(0.0) == "08:30" and clock(95.9) == "10:05" and clock(480.0) == "16:30"
expect light_left(0.0) == "8 h 00 min" and light_left(95.9) == "6 h 25 min"
expect light_left(479.5) == "1 min"
expect compass_point(350.0) == "N" and compass_point(130.0) == "SE"
expect duration(120) == "2 h 00 min" and duration(28) == "28 min"

test known_height {
  Note { number: 1, at_most: 1999 }, Units.feet                   => "At most 1,999 ft"
  Note { number: 1, at_least: 1001, at_most: 1999 }, Units.feet   => "1,001 to 1,999 ft"
  Note { number: 1, at_least: 700, at_most: 700 }, Units.feet     => "700 ft"
  Note { number: 1, at_least: 701, at_most: 702 }, Units.feet     => "701 to 702 ft"
  Note { number: 1, at_least: 701, at_most: 702 }, Units.metres   => "214 m"
  Note { number: 1, at_least: 401 }, Units.metres                 => "At least 122 m"
  Note { number: 1, at_most: 1999 }, Units.metres                 => "At most 609 m"
  Note { number: 1, at_least: 1250, at_most: 1299 }, Units.metres => "381 to 396 m"
  Note { number: 1, at_least: 3300, at_most: 3349 }, Units.metres => "1,006 to 1,021 m"
}
