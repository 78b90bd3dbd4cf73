// One day on the hill, from setting out until the walker finishes or it gets dark.
import ./arc { Arc }
import ./ascent { AscentMeter }
import ./band { is_in_band }
import ./cairn { Cairn, Name, Refusal, minutes_to_build }
import ./compass { Point, bearing_to, nearest_spot, point_of }
import ./land { Spot }
import ./level { Reading, is_true_reading }
import ./notebook { Note, Notebook }
import ./range { Range, Top }
import ./sight { is_in_sight }
import ./stride { Stride, least_minutes, stride }

pub const daylight_minutes = 480.0

// The trail has a point every so many feet.
const trail_spacing = 80.0

pub type Day {
  pub readonly range: Frozen<Range>,
  pub readonly position: Point,
  pub readonly minutes: F64 = 0.0,
  pub readonly feet_walked: F64 = 0.0,
  pub readonly feet_climbed: Int = 0,
  ascent: AscentMeter,
  pub readonly trail: List<Point>,
  pub readonly notebook: Notebook,
  pub readonly cairns: List<Cairn> = [],
  pub readonly is_over: Bool = false,
}
  claim 0.0 <= @minutes <= 480.0 and if @minutes == 480.0 { @is_over }
  claim every method { @follows(old self) }
  // She never steps into the sea.
  claim every pub method {
    @spot() == old @spot() or @range.land.exact_height(@spot()) > 0
  }
  claim @notebook.is_true_of(@range.value)
  // Whoever trusts the notebook is never steered away from the highest peak.
  claim not @notebook.rules_out(@range.summit)
  claim every method { @notebook.remembers(old @notebook) }
  claim @notebook.best_height >= @range.land.height(nearest_spot(@position))
  // The top that she's on is noted as climbed, at its exact height.
  claim if @range.top_at(nearest_spot(@position)) is some(id) {
    @notebook.notes.get(id) is some(note) and note.is_climbed and note.at_most == note.at_least
  }
  // No shoulder that she has stood on is left in the running.
  claim every id, top in @range.tops {
    if @notebook.notes.get(id) is some(note) and note.is_climbed and not top.is_peak() {
      @notebook.rules_out(id)
    }
  }
  // A top is only measured from a cairn that it's in sight of, and is then placed in its band.
  claim every id, note in @notebook.notes {
    every spot in note.measured_from {
      is_in_sight(@range.land, spot, @range.tops[id].spot)
        and any cairn in @cairns { cairn.spot == spot }
    }
  }
  claim every id, note in @notebook.notes { note.is_within_band(@range.tops[id]) }
  // A lower limit is ground that she knows of.
  claim every _, note in @notebook.notes { note.at_least <= @notebook.best_height }
  claim every later, cairn in @cairns {
    every earlier in 0..later { @cairns[earlier].spot != cairn.spot }
  }
  claim every cairn in @cairns {
    cairn.name is none or any top in @range.tops { top.spot == cairn.spot and top.is_peak() }
  }

// It's the same island, the clock hasn't run back, and she hasn't moved without spending daylight.
// A day that was over is just as it was.
pub spec fn Day.follows(self, earlier: Day) -> Bool {
  identical(@range, earlier.range)
    and @minutes >= earlier.minutes
    and (identical(@position, earlier.position) or @minutes > earlier.minutes)
    and if earlier.is_over { identical(self, earlier) }
}

pub fn Day.new(take range: Frozen<Range>, start: Spot) -> Day {
  claim result.minutes == 0.0 and not result.is_over

  position = point_of(start)
  var notebook = Notebook()
  notebook.record_visit(range.value, nearest_spot(position))
  Day {
    range,
    position,
    ascent: AscentMeter(range.land.height(start)),
    trail: [position],
    notebook,
  }
}

pub fn Day.spot(self) -> Spot { nearest_spot(@position) }
pub fn Day.height(self) -> Int { @range.land.height(@spot()) }
pub fn Day.top_here(self) -> Size? { @range.top_at(@spot()) }
pub fn Day.is_dark(self) -> Bool { @minutes >= daylight_minutes }

pub fn Day.is_won(self) -> Bool {
  claim result == (@is_over and @minutes < 480.0 and @spot() == @range.highest().spot)
  claim if result {
    every spot: Spot { @range.land.height(spot) <= @height() }
  }

  @is_over and not @is_dark() and @top_here() == @range.summit
}

pub fn Day.finish(edit self) {
  claim identical(self, Day { ..old self, is_over: true })

  @is_over = true
}

// No top has been measured since then, and only a climbed one's note has changed.
spec fn Day.has_only_climbed(self, earlier: Day) -> Bool {
  every id, _ in @range.tops {
    (now, was) = (@notebook.note_or_blank(id), earlier.notebook.note_or_blank(id))
    now.measured_from == was.measured_from and (now == was or now.is_climbed)
  }
}

// Walks straight toward a goal until the minutes are up, or she gets there, or meets the sea.
pub fn Day.walk(edit self, goal: Point, minutes: F64) {
  claim @has_only_climbed(old self)

  var left = minutes
  while not @is_over and left > least_minutes {
    taken = stride(@range.land, @position, goal, left) else return
    left -= taken.minutes
    @step(taken)
  }
}

fn Day.step(edit self, taken: Stride) {
  proved require not @is_over

  to = taken.to
  @feet_climbed += @ascent.measure(@range.land, @spot(), nearest_spot(to))
  @feet_walked += (to - @position).length()
  @position = to
  if @trail.last() is some(last) and (to - last).length() >= trail_spacing { @trail.push(to) }
  @notebook.record_visit(@range.value, nearest_spot(to))
  @minutes = min(@minutes + taken.minutes, daylight_minutes)
  @is_over = @minutes == daylight_minutes
}

// Only the notebook has changed since then, and only by what the ground in sight could tell her.
pub spec fn Day.has_only_looked(self, earlier: Day) -> Bool {
  (now, was) = (@notebook, earlier.notebook)
  identical(self, Day { ..earlier, notebook: now })
    and (every id, top in @range.tops {
      now.notes.get(id) == was.notes.get(id) or is_in_sight(@range.land, @spot(), top.spot)
    })
    and (now.best_height == was.best_height or any spot: Spot {
      is_in_sight(@range.land, @spot(), spot) and @range.land.height(spot) >= now.best_height
    })
    and every id, top in @range.tops {
      @is_fair_look(top, was.note_or_blank(id), now.note_or_blank(id))
    }
}

// A look only measures a top from a cairn that she's standing by. It strikes out no height that's
// on the right side of her altimeter and in the top's band.
spec fn Day.is_fair_look(self, top: Top, was: Note, now: Note) -> Bool {
  now.is_climbed == was.is_climbed
    and (now.measured_from == was.measured_from
      or (@is_by_cairn()
        and not was.measured_from.has(@spot())
        and now.measured_from == was.measured_from + [@spot()]))
    and every feet: Int {
      is_alike = (feet > @height()) == (top.height > @height())
        and (feet < @height()) == (top.height < @height())
      if was.allows(feet) and is_alike and is_in_band(feet, top, now.measured_from) {
        now.allows(feet)
      }
    }
}

// The notebook says how the top compares with her, and if she's by a cairn, it's measured from
// there.
pub spec fn Day.has_noted(self, id: Size) -> Bool {
  @notebook.places(id, @height())
    and if @is_by_cairn() { @notebook.note_or_blank(id).measured_from.has(@spot()) }
}

// Each top in sight on this arc is noted. If any top there is above her, even a hidden one, then
// she knows of ground that's above her.
pub spec fn Day.has_swept(self, arc: Arc) -> Bool {
  every id, top in @range.tops {
    if arc.passes(bearing_to(point_of(@spot()), top.spot)) {
      (if is_in_sight(@range.land, @spot(), top.spot) { @has_noted(id) })
        and if top.height > @height() { @notebook.best_height > @height() }
    }
  }
}

// Reads the level, and notes down any top that it shows. From a cairn, that top is measured too.
pub fn Day.sight(edit self, bearing: F64) -> Reading? {
  claim if result is some(reading) { is_true_reading(@range.value, @spot(), reading) }
  claim if result?.top is some(id) { @has_noted(id) }
  claim @has_only_looked(old self)
  claim if old @is_over {
    identical(self, old self)
  } else {
    result == level.read(@range.value, @spot(), bearing)
  }

  if @is_over { return none }
  reading = try level.read(@range.value, @spot(), bearing)
  @note(reading)
  reading
}

pub fn Day.sweep(edit self, arc: Arc) {
  claim @has_only_looked(old self)
  claim if old @is_over { identical(self, old self) } else { @has_swept(arc) }

  if @is_over { return }
  readings = level.sweep(@range.value, @spot(), arc)
  for done, reading in readings {
    invariant @has_only_looked(old self) and @notebook.remembers(old @notebook)
    invariant every i in 0..done {
      if readings[i].top is some(id) { @has_noted(id) }
    }

    invariant every i in 0..done {
      if readings[i].verdict == :above { @notebook.best_height > @height() }
    }

    @note(reading)
  }
}

fn Day.note(edit self, reading: Reading) {
  proved require not @is_over and is_true_reading(@range.value, @spot(), reading)
  claim @has_only_looked(old self)
  claim if reading.top is some(id) { @has_noted(id) }
  claim if reading.verdict == :above { @notebook.best_height > @height() }

  @compare(reading)
  if reading.top is some(id) and @is_by_cairn() { @measure(id) }
}

fn Day.compare(edit self, reading: Reading) {
  proved require not @is_over and is_true_reading(@range.value, @spot(), reading)
  claim @has_only_looked(old self)
  claim if reading.top is some(id) { @notebook.places(id, @height()) }
  claim if reading.verdict == :above { @notebook.best_height > @height() }

  if reading.top is some(id) { @notebook.record_sighting(id, reading.verdict, @height()) }
  if reading.verdict == :above { @notebook.record_height(@height() + 1) }
}

fn Day.measure(edit self, id: Size) {
  proved require not @is_over and @is_by_cairn() and @notebook.places(id, @height())
  proved require is_in_sight(@range.land, @spot(), @range.tops[id].spot)
  claim @has_only_looked(old self) and @has_noted(id)

  @notebook.record_measurement(id, @range.tops[id], @spot())
}

pub fn Day.cairn_at(self, spot: Spot) -> read Cairn? {
  @cairns.first_where(cairn => cairn.spot == spot)
}

pub fn Day.is_by_cairn(self) -> Bool { @cairn_at(@spot()) is not none }

pub fn Day.cairn_refusal(self) -> Refusal? {
  if @is_by_cairn() { return :already_built }
  if @is_over or not (@minutes + F64(minutes_to_build) < daylight_minutes) { return :too_late }
  none
}

pub fn Day.build_cairn(edit self, facing: F64) {
  // Stopping to build on the summit can never cost her the day.
  claim if @is_dark() { old @is_dark() }
  claim identical(@notebook, old @notebook)  // It measures nothing by itself.

  spec can_build = not old @is_over
    and old @minutes + 10.0 < 480.0
    and every cairn in old @cairns { cairn.spot != old @spot() }
  claim if can_build {
    @minutes == old @minutes + 10.0
      and identical(@cairns, old @cairns + [Cairn { spot: old @spot(), facing }])
  } else {
    identical(self, old self)
  }

  if @cairn_refusal() is not none { return }
  @cairns.push(Cairn { spot: @spot(), facing })
  @minutes += F64(minutes_to_build)
}

// She can name a peak while she stands by its cairn.
pub fn Day.can_name(self) -> Bool {
  not @is_over and @is_by_cairn() and @top_here() is some(id) and @range.tops[id].is_peak()
}

pub fn Day.name_peak(edit self, name: Name) {
  claim identical(self, Day { ..old self, cairns: @cairns }) and @cairns.size == old @cairns.size

  // Just the cairn that she's standing by takes the name, and just if it's on a peak.
  spec is_allowed = not old @is_over
    and any top in (old @range).tops { top.spot == old @spot() and top.prominence > 300 }
  claim every i, was in old @cairns {
    identical(
      @cairns[i],
      if is_allowed and was.spot == @spot() { Cairn { ..was, name } } else { was },
    )
  }

  if not @can_name() { return }
  here = @spot()
  if @cairns.find_where(cairn => cairn.spot == here) is some(at) { @cairns[at].name = name }
}
