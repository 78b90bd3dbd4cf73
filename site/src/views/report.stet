// The card that says what the level shows, or what she's standing on.
import ../rules/cairn { minutes_to_build }
import ../rules/day { Day }
import ../rules/level { Reading, Verdict }
import ../rules/range { peak_threshold }
import ../rules/walker { Walker }
import ../words
import ./toolbar { CommandButton }

pub view Report(walker: Walker) {
  <div class="report" role="status">
    if walker.reading is some(reading) {
      <Sighting day={walker.day} reading={reading}/>
    } else if walker.gait == :sighting {
      <hgroup><h2>"Open sea"</h2><p>"There's no ground to read this way."</p></hgroup>
    } else if walker.day.top_here() is some(id) {
      <Arrival day={walker.day} id={id}/>
    } else if walker.day.minutes == 0.0 and not walker.is_walking() {
      <p>"Drag or use the arrow keys to look around. Raise the level to pick out a top."</p>
    }
  </div>
}

table phrase(verdict: Verdict) -> Str {
  :above => "stands above you"
  :level => "is dead level with you"
  :below => "is below you"
}

view Sighting(day: Day, reading: Reading) {
  <hgroup class="verdict-{reading.verdict.name}">
    if reading.top is some(id) {
      <h2>"{words.name_of(day, id)} {phrase(reading.verdict)}"</h2>
      <p>
        if day.notebook.rules_out(id) {
          "It can't be the highest."
        } else {
          "It could be the highest."
        }
      </p>
    } else {
      <h2>"The skyline {phrase(reading.verdict)}"</h2>
      <p>"No top is in sight this way."</p>
    }
  </hgroup>
  <CommandButton command={:go}>"Walk there"</CommandButton>
}

view Arrival(day: Day, id: Size) {
  top = day.range.tops[id]

  <hgroup>
    if top.is_peak() {
      <h2>"{words.name_of(day, id)} is a true peak"</h2>
      <p>
        if day.notebook.rules_out(id) {
          "But you know of higher ground."
        } else {
          "Is it the highest? Sweep the level all the way round."
        }
      </p>
    } else {
      <h2>"One more false summit"</h2>
      <p>
        "It's only a shoulder. You can get higher without dropping more than {peak_threshold} ft."
      </p>
    }
  </hgroup>
  if day.can_name() {
    <CommandButton command={:cairn}>"Rename"</CommandButton>
  } else if top.is_peak() and day.cairn_refusal() is none {
    <CommandButton command={:cairn}>"Build a cairn, {minutes_to_build} min"</CommandButton>
  }
}
