// What the walker has learned about the tops, from her altimeter and her level.
import ./band { cross_well, narrow_band, wide_band }
import ./land { Spot }
import ./level { Verdict }
import ./range { Range, Top }

// A top is from `at_least` to `at_most` feet high. Tops are numbered in the order that she meets
// them. `stations` has the cairns that she has measured it from.
pub data Note {
  number: Int,
  at_least: Int = 0,
  at_most: Int? = none,
  is_climbed: Bool = false,
  stations: List<Spot> = [],
}

pub fn Note.is_measured(self) -> Bool { not @stations.is_empty() }

// `best_height` is the greatest height that she knows some ground to reach.
pub type Notebook { pub readonly notes: Map<Size, Note>, pub readonly best_height: Int }

pub fn Notebook.new() -> Notebook { Notebook { notes: Map(), best_height: 0 } }

pub spec fn Notebook.is_true_of(self, range: Range) -> Bool {
  @best_height <= range.highest().height and every id, note in @notes {
    id < range.tops.size
      and note.at_least <= range.tops[id].height
      and (if note.at_most is some(most) { range.tops[id].height <= most })
  }
}

// Nothing has been forgotten since then: no note is lost or renumbered, and no limit is looser.
pub spec fn Notebook.remembers(self, earlier: Notebook) -> Bool {
  @best_height >= earlier.best_height and every id, was in earlier.notes {
    @notes.get(id) is some(now)
      and now.number == was.number
      and now.at_least >= was.at_least
      and (if was.at_most is some(most) { now.at_most is some(less) and less <= most })
      and (if was.is_climbed { now.is_climbed })
  }
}

proof fn remembering_carries_on(first: Notebook, second: Notebook, third: Notebook) {
  about second.remembers(first), third.remembers(second)
  claim if second.remembers(first) and third.remembers(second) { third.remembers(first) }
}

// The top has a note, which tells whether it's above this height, below it or level with it.
pub spec fn Notebook.places(self, id: Size, height: Int) -> Bool {
  @notes.get(id) is some(note)
    and (note.at_least > height
      or (note.at_most is some(most) and (most < height or most == note.at_least)))
}

// Whether she knows of ground that's higher than this top.
pub fn Notebook.rules_out(self, id: Size) -> Bool {
  @notes.get(id)?.at_most is some(most) and most < @best_height
}

pub fn Notebook.record_height(edit self, height: Int) { @best_height = max(@best_height, height) }

// Records how a top compares with the height that she sighted it from.
pub fn Notebook.record_sighting(edit self, id: Size, verdict: Verdict, height: Int) {
  var note = copy @notes.get(id) else Note { number: @notes.size + 1 }
  if verdict != :below {
    note.at_least = max(note.at_least, if verdict == :above { height + 1 } else { height })
  }

  if verdict != :above {
    most = if verdict == :below { height - 1 } else { height }
    note.at_most = min(note.at_most else most, most)
  }

  @record_height(max(height, note.at_least))
  @notes[id] = note
}

// Places a top that she has just sighted from a cairn in its band.
pub fn Notebook.record_measurement(edit self, id: Size, top: Top, station: Spot) {
  edit note = @notes[id]
  if note.stations.has(station) { return }
  is_crossed = note.stations.any(earlier => cross_well(top.spot, earlier, station))
  width = if is_crossed { narrow_band } else { wide_band }
  least = top.height / width * width
  most = least + width - 1
  note.stations.push(station)
  note.at_least = max(note.at_least, least)
  note.at_most = min(note.at_most else most, most)
  @record_height(least)
}

pub fn Notebook.record_climb(edit self, id: Size, height: Int) {
  @record_sighting(id, :level, height)
  @notes[id].is_climbed = true
}

pub fn Notebook.record_visit(edit self, range: Range, spot: Spot) {
  // Only a shoulder tells her of ground above her, and then of just a foot.
  spec here = range.land.height(spot)
  spec is_on_shoulder = any top in range.tops { top.spot == spot and not top.is_peak() }
  claim if old @is_true_of(range) {
    @best_height <= max(old @best_height, if is_on_shoulder { here + 1 } else { here })
  }

  height = range.land.height(spot)
  @record_height(height)
  id = range.top_at(spot) else return
  @record_climb(id, height)

  // She's told that it's only a shoulder, so some ground is higher.
  if not range.tops[id].is_peak() { @record_height(height + 1) }
}
