// What the card says while the level is raised.
import ./rules/level { Verdict }
import ./rules/walker { Walker }
import ./words

pub data Card { heading: Text, detail: Text }

pub fn Card.of(walker: Walker) -> Card {
  reading = walker.reading
    else return Card { heading: "Open sea", detail: "There's no ground to read this way." }
  verdict = phrase(reading.verdict)
  if reading.top is some(id) {
    is_ruled_out = walker.day.notebook.rules_out(id)
    return Card {
      heading: "{words.name_of(walker.day, id)} {verdict}",
      detail: if is_ruled_out { "It can't be the highest." } else { "It could be the highest." },
    }
  }

  if level.sees_top_near_aim(walker.day.range.value, walker.day.spot(), walker.bearing) {
    return Card {
      heading: "This ground {verdict}",
      detail: "A top is in sight too. Turn a little to read it.",
    }
  }

  Card { heading: "The skyline {verdict}", detail: "No top is in sight this way." }
}

table phrase(verdict: Verdict) -> Str {
  :above => "stands above you"
  :level => "is dead level with you"
  :below => "is below you"
}
