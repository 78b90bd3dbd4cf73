// What the walker has learned about the tops, from her altimeter and her level.
import ./band { cross_well, is_in_band, narrow_band, wide_band }
import ./land { Spot }
import ./level { Verdict }
import ./range { Range, Top }

// A top is from `at_least` to `at_most` feet high. Tops are numbered in the order that she meets
// them. `measured_from` has the spots of the cairns that she has measured it from.
pub data Note {
  number: Int,
  at_least: Int = 0,
  at_most: Int? = none,
  is_climbed: Bool = false,
  measured_from: List<Spot> = [],
}

pub fn Note.is_measured(self) -> Bool { not @measured_from.is_empty() }

pub spec fn Note.allows(self, feet: Int) -> Bool {
  @at_least <= feet and if @at_most is some(most) { feet <= most }
}

// A measured top's limits are both in its band.
pub spec fn Note.is_within_band(self, top: Top) -> Bool {
  if @is_measured() {
    is_in_band(@at_least, top, @measured_from)
      and @at_most is some(most)
      and is_in_band(most, top, @measured_from)
  }
}

fn Note.measure(edit self, top: Top, cairn: Spot) {
  proved require top.height >= 0 and @allows(top.height) and @is_within_band(top)
  claim @measured_from
    == if old @measured_from.has(cairn) { old @measured_from } else { old @measured_from + [cairn] }

  claim @allows(top.height) and @is_within_band(top)

  // It strikes out just the heights that are outside the band.
  claim every feet: Int {
    @allows(feet) == ((old self).allows(feet) and is_in_band(feet, top, @measured_from))
  }

  if @measured_from.has(cairn) { return }
  is_crossed = @measured_from.any(earlier => cross_well(top.spot, earlier, cairn))
  width = if is_crossed { narrow_band } else { wide_band }
  least = top.height / width * width
  most = least + width - 1
  @measured_from.push(cairn)
  @at_least = max(@at_least, least)
  @at_most = min(@at_most else most, most)
}

// `best_height` is the greatest height that she knows some ground to reach.
pub type Notebook { pub readonly notes: Map<Size, Note>, pub readonly best_height: Int }

pub fn Notebook.new() -> Notebook { Notebook { notes: Map(), best_height: 0 } }

pub spec fn Notebook.is_true_of(self, range: Range) -> Bool {
  @best_height <= range.highest().height and every id, note in @notes {
    id < range.tops.size
      and note.at_least <= range.tops[id].height
      and (if note.at_most is some(most) { range.tops[id].height <= most })
  }
}

// Nothing has been forgotten since then: no note is lost or renumbered, and no limit is looser.
pub spec fn Notebook.remembers(self, earlier: Notebook) -> Bool {
  @best_height >= earlier.best_height and every id, was in earlier.notes {
    @notes.get(id) is some(now)
      and now.number == was.number
      and now.at_least >= was.at_least
      and (if was.at_most is some(most) { now.at_most is some(less) and less <= most })
      and (if was.is_climbed { now.is_climbed })
      and (every cairn in was.measured_from { now.measured_from.has(cairn) })
  }
}

proof fn remembering_carries_on(first: Notebook, second: Notebook, third: Notebook) {
  about second.remembers(first), third.remembers(second)
  claim if second.remembers(first) and third.remembers(second) { third.remembers(first) }
}

// The top has a note, which tells whether it's above this height, below it or level with it.
pub spec fn Notebook.places(self, id: Size, height: Int) -> Bool {
  @notes.get(id) is some(note)
    and (note.at_least > height
      or (note.at_most is some(most) and (most < height or most == note.at_least)))
}

// A top that has no note could be of any height.
pub spec fn Notebook.note_or_blank(self, id: Size) -> Note {
  @notes.get(id) else Note { number: 0 }
}

// Whether she knows of ground that's higher than this top.
pub fn Notebook.rules_out(self, id: Size) -> Bool {
  @notes.get(id)?.at_most is some(most) and most < @best_height
}

pub fn Notebook.record_height(edit self, height: Int) { @best_height = max(@best_height, height) }

// Records how a top compares with the height that she sighted it from.
pub fn Notebook.record_sighting(edit self, id: Size, verdict: Verdict, height: Int) {
  var note = copy @notes.get(id) else Note { number: @notes.size + 1 }
  if verdict != :below {
    note.at_least = max(note.at_least, if verdict == :above { height + 1 } else { height })
  }

  if verdict != :above {
    most = if verdict == :below { height - 1 } else { height }
    note.at_most = min(note.at_most else most, most)
  }

  @record_height(max(height, note.at_least))
  @notes[id] = note
}

// Places a top that she has just sighted from a cairn in its band.
pub fn Notebook.record_measurement(edit self, id: Size, top: Top, cairn: Spot) {
  proved require top.height >= 0
  proved require @notes.get(id) is some(note)
    and note.allows(top.height)
    and note.is_within_band(top)

  @notes[id].measure(top, cairn)
  @record_height(@notes[id].at_least)
}

pub fn Notebook.record_climb(edit self, id: Size, height: Int) {
  @record_sighting(id, :level, height)
  @notes[id].is_climbed = true
}

pub fn Notebook.record_visit(edit self, range: Range, spot: Spot) {
  // Only a shoulder tells her of ground above her, and then of just a foot.
  spec here = range.land.height(spot)
  spec is_on_shoulder = any top in range.tops { top.spot == spot and not top.is_peak() }
  claim if old @is_true_of(range) {
    @best_height <= max(old @best_height, if is_on_shoulder { here + 1 } else { here })
  }

  // It changes no note but that of the top that she's on.
  claim every id, top in range.tops { top.spot == spot or @notes.get(id) == old @notes.get(id) }

  height = range.land.height(spot)
  @record_height(height)
  id = range.top_at(spot) else return
  @record_climb(id, height)

  // She's told that it's only a shoulder, so some ground is higher.
  if not range.tops[id].is_peak() { @record_height(height + 1) }
}
