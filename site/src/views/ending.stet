// How the day turned out, beside the closing panorama.
import ../game
import ../preferences
import ../rules/day { Day }
import ../rules/figures { height_of, height_reached, ranked_peaks, shortfall }
import ../rules/units { Units }
import ../words
import ./peak_table { PeakTable }
import ./unit_switch { UnitSwitch }

pub view Ending(day: Day) {
  units = preferences.units
  named = day.cairns.count(cairn => cairn.name is not none)

  <aside class="stack" aria-label="The end of the day">
    <hgroup>
      <h1 class.won={day.is_won()} tabindex="-1" autofocus>{headline(day)}</h1>
      <p>{outcome(day, units)}</p>
    </hgroup>
    <dl>
      <div><dt>"Finished"</dt><dd>{words.clock(day.minutes)}</dd></div>
      <div><dt>{units.distance_heading}</dt><dd>{units.distance(day.feet_walked)}</dd></div>
      <div><dt>"Ascent"</dt><dd>{units.height(day.feet_climbed)}</dd></div>
      <div><dt>"Peaks named"</dt><dd>"{named} of {day.range.peaks().size}"</dd></div>
    </dl>
    <div class="row">
      <button class="primary" on.click={game.sail_on()}>"Another island"</button>
      <button on.click={game.set_out()}>"This one again"</button>
    </div>
    <UnitSwitch/>
    <PeakTable day={day}/>
  </aside>
}

fn headline(day: Day) -> Str {
  if day.is_won() { return "The true summit" }
  if day.is_dark() { return "Caught by the dark" }
  if day.top_here() is none { "Short of the top" } else { "One more false summit" }
}

fn outcome(day: Day, units: Units) -> Text {
  figure = height_of(day.range.value, day.range.summit, units)
  if day.is_won() { return "At {figure}, nothing on the island stood above you." }

  if day.top_here() == day.range.summit {
    return "You reached the summit, at {figure}, just as the light went."
  }

  (feet, summit) = (day.height(), day.range.highest().height)
  "You ended on {where_she_ended(day)}, at {height_reached(feet, summit, units)}. "
    + "The summit is {shortfall(feet, summit, units)} higher."
}

fn where_she_ended(day: Day) -> Text {
  id = day.top_here() else return "the open hill"
  peak = ranked_peaks(day.range.value).first_where(peak => peak.id == id) else return "a shoulder"
  "the {words.ordinal(peak.rank)} highest peak"
}
