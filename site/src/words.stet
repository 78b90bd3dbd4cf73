// How the page words its figures.
import ./rules/day { Day, daylight_minutes }
import ./rules/notebook { Note }

const first_light = 8 * 60 + 30
const feet_in_a_mile = 5280.0

pub fn feet(height: Int) -> Text { "{height.with_commas()} ft" }

pub fn miles(distance: F64) -> Text { (distance / feet_in_a_mile).to_fixed(1) }

pub fn clock(minutes_gone: F64) -> Text {
  minute = first_light + minutes_gone.floor().to_int_clamped(0, 24 * 60)
  "{(minute / 60).zero_pad(2)}:{(minute % 60).zero_pad(2)}"
}

pub fn light_left(minutes_gone: F64) -> Text {
  duration((daylight_minutes - minutes_gone.floor()).to_int_clamped(0, 24 * 60))
}

pub fn duration(minutes: Int) -> Text {
  if minutes < 60 { "{minutes} min" } else { "{minutes / 60} h {(minutes % 60).zero_pad(2)} min" }
}

pub fn compass_point(bearing: F64) -> Text {
  ["N", "NE", "E", "SE", "S", "SW", "W", "NW"][
    (bearing / 45.0).round().to_int_clamped().floor_mod(8)
  ]
}

pub fn name_of(day: Day, top: Size) -> Text {
  if day.cairn_at(day.range.tops[top].spot)?.name is some(name) { return name }
  if day.notebook.notes.get(top) is some(note) { "Top {note.number}" } else { "Unsighted" }
}

pub fn known_height(note: Note) -> Text {
  most = note.at_most else return "At least {feet(note.at_least)}"
  if note.is_climbed { return "{feet(most)}, climbed" }
  if note.at_least == most { return feet(most) }
  if note.at_least == 0 { return "At most {feet(most)}" }
  "{note.at_least.with_commas()} to {feet(most)}"
}

pub fn ordinal(number: Int) -> Text {
  if number % 100 is 11..=13 or number % 10 is not 1..=3 { return "{number}th" }
  "{number}{["st", "nd", "rd"][number % 10 - 1]}"
}

expect [1, 2, 3, 4, 10, 12, 21].map(ordinal) == ["1st", "2nd", "3rd", "4th", "10th", "12th", "21st"]
expect feet(2686) == "2,686 ft"
expect clock(0.0) == "08:30" and clock(95.9) == "10:05" and clock(480.0) == "16:30"
expect light_left(0.0) == "8 h 00 min" and light_left(95.9) == "6 h 25 min"
expect light_left(479.5) == "1 min"
expect compass_point(350.0) == "N" and compass_point(130.0) == "SE"
expect known_height(Note { number: 1, at_most: 1999 }) == "At most 1,999 ft"
expect known_height(Note { number: 1, at_least: 1001, at_most: 1999 }) == "1,001 to 1,999 ft"
expect known_height(Note { number: 1, at_least: 700, at_most: 700 }) == "700 ft"
expect miles(13_000.0) == "2.5" and duration(120) == "2 h 00 min" and duration(28) == "28 min"
