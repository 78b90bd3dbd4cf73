// A player's sweep is many small turns. This proves what they add up to. The page never runs it.
part of walker

// She makes these turns, all to one side, with the level raised. If they bring her round to where
// she began, then she has swept the whole circle.
pub fn full_sweep_misses_nothing(
  before: Walker,
  turns: [F64],
  is_clockwise: Bool,
) -> ProofOnly<Bool> {
  proved require before.can_sweep()
  proved require every degrees in turns {
    if is_clockwise { degrees > 0.0 } else { degrees < 0.0 }
  }

  claim result

  first = before.bearing
  var walker = copy before, has_come_round = false
  for degrees in turns {
    invariant walker.can_sweep() and identical(walker.day.range, before.day.range)
    invariant walker.day.spot() == before.day.spot()  // She turns on the spot.

    // She has swept all that lies between her first bearing and this one.
    invariant if has_come_round { walker.day.has_swept(:whole_circle) }
    invariant walker.bearing == first
      or walker.day.has_swept(
        if is_clockwise {
          :clockwise(first, walker.bearing)
        } else {
          :clockwise(walker.bearing, first)
        }
      )

    start = walker.bearing
    walker.turn(degrees)
    if start != first and Arc.of_turn(start, degrees, walker.bearing).passes(first) {
      has_come_round = true
    }
  }

  proof_only(if has_come_round { walker.day.has_swept(:whole_circle) })
}

// No false summit can pass for the true one. After a full sweep, the notebook rules out the top
// that she's on, unless it's the highest.
pub proof fn full_sweep_tells_the_summit(day: Day, id: Size) {
  require day.top_here() == id and day.has_swept(:whole_circle)
  claim day.notebook.rules_out(id) == (id != day.range.summit)
}
