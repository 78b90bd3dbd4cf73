// What the card says while the level is raised.
import ./rules/level { Verdict }
import ./rules/units { Units }
import ./rules/walker { Walker }
import ./words

// `limits` has a measured top's height, as the notebook gives it.
pub data Card { heading: Text, limits: Text? = none, detail: Text }

pub fn Card.of(walker: Walker, units: Units) -> Card {
  reading = walker.reading
    else return Card { heading: "Open sea", detail: "There's no ground to read this way." }
  verdict = phrase(reading.verdict)
  if reading.top is some(id) {
    is_ruled_out = walker.day.notebook.rules_out(id)
    note = walker.day.notebook.notes[id]
    return Card {
      heading: "{words.name_of(walker.day, id)} {verdict}",
      limits: if note.is_measured() { words.known_height(note, units) } else { none },
      detail: if is_ruled_out { "It can't be the highest." } else { "It could be the highest." },
    }
  }

  if level.sees_top_near_aim(walker.day.range.value, walker.day.spot(), walker.bearing) {
    return Card {
      heading: "This ground {verdict}",
      detail: "A top is in sight too. Turn a little to read it.",
    }
  }

  Card { heading: "The skyline {verdict}", detail: "No top is in sight this way." }
}

table phrase(verdict: Verdict) -> Str {
  :above => "stands above you"
  :level => "is dead level with you"
  :below => "is below you"
}
