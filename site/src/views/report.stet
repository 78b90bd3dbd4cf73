// The card that says what the level shows, or what she's standing on.
import ../card { Card }
import ../preferences
import ../rules/cairn { minutes_to_build }
import ../rules/day { Day }
import ../rules/range { peak_threshold }
import ../rules/walker { Walker }
import ../words
import ./toolbar { CommandButton }

pub view Report(walker: Walker) {
  <div class="report" role="status">
    if walker.gait == :sighting {
      <Sighting walker={walker}/>
    } else if walker.day.top_here() is some(id) {
      <Arrival day={walker.day} id={id}/>
    } else if walker.should_sight_again {
      <hgroup>
        <h2>"Sight again"</h2>
        <p>"Raise the level to see what stands above you from here."</p>
      </hgroup>
    } else if walker.day.minutes == 0.0 and not walker.is_walking() {
      <p>"Drag or use the arrow keys to look around. Raise the level to pick out a top."</p>
    }
  </div>
}

view Sighting(walker: Walker) {
  card = Card.of(walker, preferences.units)
  verdict = walker.reading?.verdict

  <hgroup class.verdict-above={verdict == :above} class.verdict-below={verdict == :below}>
    <h2>{card.heading}</h2>
    if card.limits is some(limits) { <p class="limits">{limits}</p> }
    <p>{card.detail}</p>
  </hgroup>
  if walker.reading is not none {
    <CommandButton command={:go}>"Walk there"</CommandButton>
  }
}

view Arrival(day: Day, id: Size) {
  top = day.range.tops[id]

  <hgroup>
    if top.is_peak() {
      <h2>"{words.name_of(day, id)} is a true peak"</h2>
      <p>
        if day.notebook.rules_out(id) {
          "But you know of higher ground."
        } else {
          "Is it the highest? Sweep the level all the way round."
        }
      </p>
    } else {
      <h2>"One more false summit"</h2>
      <p>
        "It's only a shoulder. You can get higher without dropping more than "
        "{preferences.units.height(peak_threshold)}."
      </p>
    }
  </hgroup>
  if day.can_name() {
    <CommandButton command={:cairn}>"Rename"</CommandButton>
  } else if top.is_peak() and day.cairn_refusal() is none {
    <CommandButton command={:cairn}>"Build a cairn, {minutes_to_build} min"</CommandButton>
  }
}
