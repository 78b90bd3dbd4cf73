// What the walker has learned about the tops, from her altimeter and her level.
import ./level { Verdict }
import ./range { Range }

// A top is from `at_least` to `at_most` feet high. Tops are numbered in the order that she meets
// them.
pub data Note { number: Int, at_least: Int = 0, at_most: Int? = none, is_climbed: Bool = false }

// `best_height` is the greatest height that she knows some ground to reach.
pub type Notebook { pub readonly notes: Map<Size, Note>, pub readonly best_height: Int }

pub fn Notebook.new() -> Notebook { Notebook { notes: Map(), best_height: 0 } }

pub spec fn Notebook.is_true_of(self, range: Range) -> Bool {
  @best_height <= range.highest().height and every id, note in @notes {
    id < range.tops.size
      and note.at_least <= range.tops[id].height
      and (if note.at_most is some(most) { range.tops[id].height <= most })
  }
}

// Whether she knows of ground that's higher than this top.
pub fn Notebook.rules_out(self, id: Size) -> Bool {
  @notes.get(id)?.at_most is some(most) and most < @best_height
}

pub fn Notebook.record_height(edit self, height: Int) { @best_height = max(@best_height, height) }

// Records how a top compares with the height that she sighted it from.
pub fn Notebook.record_sighting(edit self, id: Size, verdict: Verdict, height: Int) {
  var note = @notes.get(id) else Note { number: @notes.size + 1 }
  if verdict != :below {
    note.at_least = max(note.at_least, if verdict == :above { height + 1 } else { height })
  }

  if verdict != :above {
    most = if verdict == :below { height - 1 } else { height }
    note.at_most = min(note.at_most else most, most)
  }

  @record_height(max(height, note.at_least))
  @notes[id] = note
}

pub fn Notebook.record_climb(edit self, id: Size, height: Int) {
  @record_sighting(id, :level, height)
  @notes[id].is_climbed = true
}
