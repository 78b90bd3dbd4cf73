import ./compass { direction, nearest_spot }
import ./day { Day }
import ./land { Land }
import ./notebook { Note }
import ./samples { island, surveyed }
import ./sight_model { has_clear_line }
import ./walker { Walker }

const spire = Spot { x: 2500, y: 2500 }

// A plain with a spire in its middle, and the summit in its far corner. She's 2,000 feet north of
// the spire.
fn on_plain(plain: u16, spire_height: u16) -> Walker {
  var heights = List.filled(101 * 101, plain)
  (heights[50 * 101 + 50], heights[100 * 101]) = (spire_height, 3000)
  Walker(Day(Frozen.of(surveyed(Land { side: 101, heights })), around_spire(0.0)), 0.0)
}

fn around_spire(bearing: F64) -> Spot {
  nearest_spot(point_of(spire) + direction(bearing) * 2000.0)
}

fn Walker.walk_to(edit self, spot: Spot) {
  @go(:stopping_at_tops(spot))
  while @is_walking() { _ = @advance(10.0, 0.0) }
}

fn Walker.sweep_round(edit self) {
  @go(:sighting)
  @turn(360.0)
}

fn Walker.measure_from(edit self, bearing: F64) {
  @walk_to(around_spire(bearing))
  @build_cairn()
  @sweep_round()
}

fn Walker.limits(self) -> (Int, Int?)? {
  note = try @day.notebook.notes.get(try @day.range.top_at(spire))
  (note.at_least, note.at_most)
}

test "one cairn gives a band of 50 feet, and a second narrows it to 10 if their lines cross well" {
  (height, wide, narrow) = each((1000, (1000, 1049), (1000, 1009)), (999, (950, 999), (990, 999)))
  (angle, is_narrowed) = each((14.0, false), (16.0, true), (164.0, true), (166.0, false))
  var walker = on_plain(200, u16(height))
  walker.measure_from(0.0)
  expect walker.limits() == (wide.0, some(wide.1))
  walker.measure_from(angle * each(1.0, -1.0))
  (least, most) = if is_narrowed { narrow } else { wide }
  expect walker.limits() == (least, some(most))
}

test "any two cairns count, and not just the first or the latest, but more narrow it no further" {
  bearings = each([0.0, 10.0, 20.0], [10.0, 0.0, 20.0])
  var walker = on_plain(200, 1024)
  for bearing in bearings[..2] { walker.measure_from(bearing) }
  expect walker.limits() == (1000, some(1049))
  for bearing in [bearings[2], 90.0, 180.0] {
    walker.measure_from(bearing)
    expect walker.limits() == (1020, some(1029))
  }
}

test "building measures nothing, nor does sighting before it or a step away from it" {
  var walker = on_plain(200, 1024)
  walker.sweep_round()
  walker.build_cairn()
  walker.turn(360.0)
  walker.walk_to(Spot { x: 2501, y: 500 })
  walker.sweep_round()
  expect walker.limits() == (201, none)

  // Back at the cairn, a single reading is enough, and takes no time.
  walker.walk_to(around_spire(0.0))
  minutes = walker.day.minutes
  walker.turn(180.0 - walker.bearing)
  walker.go(:sighting)
  expect walker.limits() == (1000, some(1049)) and walker.day.minutes == minutes
  expect walker.day.notebook.best_height == 1000
}

test "a cairn that she hasn't measured the top from doesn't narrow it" {
  var walker = on_plain(200, 1024)
  walker.build_cairn()
  walker.measure_from(90.0)
  expect walker.limits() == (1000, some(1049))
}

test "a sighting that's tighter than the band stands" {
  var heights = List.filled(49, u16(200))
  (heights[8], heights[12]) = (1019, 1000)
  var walker =
    Walker(Day(Frozen.of(surveyed(Land { side: 7, heights })), Spot { x: 50, y: 50 }), 0.0)
  walker.build_cairn()
  walker.sweep_round()
  note = walker.day.notebook.notes[1]
  expect walker.day.height() == 1020 and note.at_least == 1000 and note.at_most == 1019
}

// The tangent of 15° is 2 - √3, so this needs no rounding.
fn meet_at_15_to_165(top: Spot, one: Spot, other: Spot) -> Bool {
  a = (one.x - top.x, one.y - top.y)
  b = (other.x - top.x, other.y - top.y)
  (across, along) = (i128((a.0 * b.1 - a.1 * b.0).abs()), i128((a.0 * b.0 + a.1 * b.1).abs()))
  short = 2 * along - across
  across > 0 and (short <= 0 or short * short <= 3 * along * along)
}

test "the angle between two sight lines agrees with whole numbers" (
  top: Spot,
  one: Spot,
  other: Spot,
) {
  if top == one or top == other { return }
  expect cross_well(top, one, other) == meet_at_15_to_165(top, one, other)
}

// A slow model of what she knows of a top, which crosses off the heights that it can't be.
data Known { heights: List<Int> = List.filled_by(700, feet => feet), cairns: List<Spot> = [] }

fn Known.sight(edit self, top: Spot, height: Int, from: Spot, altimeter: Int, is_by_cairn: Bool) {
  @heights.retain(feet => (feet - altimeter).clamp(-1, 1) == (height - altimeter).clamp(-1, 1))
  if not is_by_cairn { return }
  @cairns.push(from)
  @heights.retain(feet => feet / 50 == height / 50)
  if @cairns.any(one => @cairns.any(other => meet_at_15_to_165(top, one, other))) {
    @heights.retain(feet => feet / 10 == height / 10)
  }
}

type Place = Int where 50 <= it <= 200
data Leg { x: Place, y: Place, builds: Bool, sweeps: Bool }

test "on any land, the notebook's limits are just those that her sightings, climbs and bands allow" (
  rows: [[u8; 4]; 4],
  legs: [Leg; 5],
) {
  set_time_limit(3m)
  land = island(rows.map(row => row.map(height => 301 + u16(height))))
  range = Frozen.of(surveyed(land))
  var day = Day(range, Spot { x: 75, y: 75 }), model = range.tops.map(_ => Known {})
  for leg in legs {
    day.walk(point_of(Spot { x: leg.x, y: leg.y }), 1000.0)
    if leg.builds { day.build_cairn(0.0) }
    if leg.sweeps { day.sweep(:whole_circle) }
    here = day.spot()
    for id, top in range.tops {
      note = day.notebook.notes.get(id) else Note { number: 0 }
      if note.is_climbed { model[id].heights = [top.height] }
      if leg.sweeps and has_clear_line(range.land, here, top.spot) {
        is_by_cairn = day.cairns.any(cairn => cairn.spot == here)
        model[id].sight(top.spot, top.height, here, day.height(), is_by_cairn)
      }

      expect note.at_least == model[id].heights.min()
      expect (note.at_most else 699) == model[id].heights.max()
      expect note.is_measured() == not model[id].cairns.is_empty()
      expect day.notebook.best_height >= note.at_least
    }
  }
}
