import vectors { vec2 }
import ../flight { Flight }
import ../island/island { Seed, generate }
import ../outing { phones }
import ../paint/painter { Scene }
import ../rules/samples { along_ridge, ridge, surveyed }

test "a label gives the peak's rank and prominence, and its name where there's room" {
  var day = Day(Frozen.of(surveyed(ridge([900, 400, 2000]))), along_ridge(0))
  day.build_cairn(0.0)
  day.name_peak("Ben Nearly")
  [summit, rival] = ranked_peaks(day.range.value) else panic("there are two peaks")
  expect label(day, rival, 1000.0, :feet) == ["Ben Nearly", "2nd  ↓ 500 ft"]
  expect label(day, summit, 1000.0, :feet) == ["1st  ↓ 2,001 ft"]
  expect label(day, rival, 390.0, :feet) == ["2nd  ↓ 500 ft"]
  expect label(day, rival, 1000.0, :metres) == ["Ben Nearly", "2nd  ↓ 152 m"]
}

test "on a phone, each of island 7's nine labels has its rank and its prominence" {
  set_time_limit(3m)
  day = day_on(7)
  peaks = ranked_peaks(day.range.value)
  expect peaks.flat_map(peak => label(day, peak, 360.0, :feet)) == [
    "1st  ↓ 2,716 ft", "2nd  ↓ 732 ft", "3rd  ↓ 477 ft", "4th  ↓ 1,222 ft", "5th  ↓ 362 ft",
    "6th  ↓ 476 ft", "7th  ↓ 414 ft", "8th  ↓ 427 ft", "9th  ↓ 359 ft",
  ]

  expect peaks.flat_map(peak => label(day, peak, 360.0, :metres)) == [
    "1st  ↓ 828 m", "2nd  ↓ 223 m", "3rd  ↓ 145 m", "4th  ↓ 372 m", "5th  ↓ 110 m",
    "6th  ↓ 145 m", "7th  ↓ 126 m", "8th  ↓ 130 m", "9th  ↓ 109 m",
  ]
}

pub fn closing_camera(flight: Flight, width: F64, height: F64, sky: F64) -> Camera {
  camera = Camera {
    position: vec2(0.0, 0.0),
    altitude: 0.0,
    bearing: 0.0,
    tilt: 0.0,
    focal: 1.0,
    width,
    height,
  }

  flight.scene(Scene { camera, day_gone: 0.0 }, sky).camera
}

pub fn tips_of(day: Day, camera: Camera) -> List<Projected> {
  peaks = day.range.peaks().map(id => day.range.tops[id])
  peaks.map(peak => camera.project(point_of(peak.spot), F64(peak.height)))
}

pub fn day_on(seed: Seed) -> Day {
  island = generate(seed)
  Day(Frozen.of(island.range), island.start)
}

pub fn arrived(day: Day) -> Flight {
  var flight = Flight(day.range, true)
  flight.advance(1.0)
  flight
}

// The panorama's share of the screen, as style.css gives it.
fn view_on(phone: (Int, Int)) -> (F64, F64) {
  (width, height) = (F64(phone.0), F64(phone.1))
  if width <= height { (width, 0.45 * height) } else { (max(width - 432.0, 0.52 * width), height) }
}

// Returns the words of each label, having checked that they're all in the view and cover nothing.
// Each letter is `letter` pixels wide, which is about 7.3 in a wide font.
fn clear_labels(
  day: Day,
  flight: Flight,
  phone: (Int, Int),
  units: Units,
  letter: F64,
  is_moving: Bool = false,
) -> List<Text> {
  (width, height) = view_on(phone)
  sky = sky_for_labels(day, width, text => letter * F64(text.char_count()))
  camera = closing_camera(flight, width, height, sky)
  layout =
    lay_out_labels(camera, day, flight.flooded, units, text => letter * F64(text.char_count()))
  tips = tips_of(day, camera)
  for i, frame in layout.frames {
    (right, bottom) = (frame.left + frame.width, frame.top + frame.height)
    expect frame.left > -0.01 and frame.top >= 0.0 and right < width + 0.01 and bottom <= height
    expect not tips.any(tip => {
      frame.left - 2.0 < tip.x < right + 2.0 and frame.top - 2.0 < tip.y < bottom + 2.0
    })

    // Only a chosen peak's label may be lower than a tip.
    expect flight.flooded is not none or (frame.top > 0.0 and tips.all(tip => bottom < tip.y))

    // Two pixels are left between labels, give or take a rounding error.
    expect not layout.frames[..i].any(other => {
      other.left < right + 1.999
        and frame.left < other.left + other.width + 1.999
        and other.top < bottom + 1.999
        and frame.top < other.top + other.height + 1.999
    })
  }

  // Once the view is still, the peaks that are labeled are in it too.
  expect is_moving or layout.tags.all(tag => 0.0 < tag.x < width and 0.0 < tag.y < height)
  layout.tags.map(tag => tag.lines.join(", "))
}

test "on any phone and from any side, every peak has its whole label, which covers nothing" {
  set_time_limit(5m)
  day = day_on(each(7, 20_831, 20_836))
  var flight = arrived(day)
  for _ in 0..36 {
    for phone in phones {
      for (units, letter) in [(Units.feet, 7.3), (Units.metres, 7.3), (Units.feet, 6.0)] {
        labels = clear_labels(day, flight, phone, units, letter)
        expect labels.size == day.range.peaks().size
        for rank, text in labels { expect text.starts_with("{words.ordinal(rank + 1)}  ↓ ") }
      }
    }

    flight.circle(10.0)
  }
}

test "at 360 by 640, island 7's labels are whole at every degree of a turn, in a very wide font" {
  set_time_limit(3m)
  day = day_on(7)
  var flight = arrived(day)
  for _ in 0..360 {
    flight.circle(1.0)
    expect clear_labels(day, flight, (360, 640), :feet, 7.6).count(text => text.contains("↓")) == 9
  }
}

test "at 360 by 640, islands 20836 and 20831 have ten labels each, the summit's first" {
  set_time_limit(3m)
  (seed, summit) = each((20_836, "1st  ↓ 2,803 ft"), (20_831, "1st  ↓ 2,641 ft"))
  day = day_on(seed)
  labels = clear_labels(day, arrived(day), (360, 640), :feet, 7.3)
  expect labels.size == 10 and labels[0] == summit
}

test "a chosen peak's label covers no other peak's tip" {
  set_time_limit(5m)
  day = day_on(each(7, 20_836))
  for id in day.range.peaks() {
    var flight = arrived(day)
    flight.toggle_flood(day.range, id)
    flight.advance(1.0)
    for _ in 0..36 {
      for phone in phones {
        labels = clear_labels(day, flight, phone, :feet, 7.3)
        expect labels.size == 1 and labels[0].ends_with(" ft")
      }

      flight.circle(10.0)
    }
  }
}

test "no label covers a tip while the view draws back from a chosen peak" {
  set_time_limit(5m)
  day = day_on(20_836)
  for id in day.range.peaks() {
    var flight = Flight(day.range, false)
    for _ in 0..2 {
      flight.advance(4.0)
      flight.toggle_flood(day.range, id)
    }

    for _ in 0..20 {
      for phone in phones {
        _ = clear_labels(day, flight, phone, :feet, 7.3, is_moving: true)
      }

      flight.advance(0.1)
    }
  }
}

// Its peaks are in a row, and the first is the lowest.
fn crowded_day(peaks: Int) -> Day {
  var heights = List.filled(12 * peaks, u16(600))
  for n in 0..peaks { heights[12 * n] = u16(1000 + 10 * n) }
  Day(Frozen.of(surveyed(ridge(heights))), along_ridge(0))
}

test "where there's still no room, labels give their rank alone, from the lowest peak's up" {
  set_time_limit(5m)
  day = crowded_day(each(11, 16, 20))
  var flight = arrived(day)
  for _ in 0..12 {
    for phone in phones {
      labels = clear_labels(day, flight, phone, :feet, 7.3)
      whole = labels.count(text => text.contains("↓"))
      expect labels.size == day.range.peaks().size and whole > 0
      for rank in whole..labels.size { expect labels[rank] == words.ordinal(rank + 1) }

      // The smallest phone has room for six rows of two, and a larger one for them all.
      if labels.size <= 12 or phone.1 > 900 { expect whole == labels.size }
      if labels.size == 20 and phone == (320, 568) { expect whole < 20 }
    }

    flight.circle(30.0)
  }
}

test "labels with the longest names cover nothing either" {
  set_time_limit(5m)
  var day = crowded_day(10)
  for n in 0..10 {
    day.walk(point_of(along_ridge(12 * n)), 60.0)
    day.build_cairn(0.0)
    day.name_peak("W".repeat(24))
  }

  expect day.cairns.count(cairn => cairn.name is not none) == 10

  for phone in phones {
    expect clear_labels(day, arrived(day), phone, :feet, 14.0).size == 10
  }
}

test "island 43's summit is labeled with the height that the table gives it" {
  set_time_limit(3m)
  day = day_on(43)
  expect label(day, ranked_peaks(day.range.value)[0], 360.0, :metres) == ["1st  ↓ 863.5 m"]
}
