// The walker as the player steers her: which way she faces, and whether she's on the move.
import ./arc { Arc }
import ./cairn { Name }
import ./compass { Bearing, Point, bearing_to, direction, distance_to, point_of, turn_between }
import ./day { Day }
import ./land { Spot }
import ./level { Reading, is_true_reading }

part full_sweep

// The day only passes while she walks, and then this many minutes go by in each second.
const minutes_a_second = 1.4

// These are in degrees a second.
const turn_speed = 75.0
const sweep_speed = 36.0

// A top is a single point, so she's drawn onto any that's ahead of her and within this many feet.
const pull_of_a_top = 220.0

// She has to stand still to use the level. The last two are walks straight to a spot, which differ
// in what she does at any top that she comes to on the way.
pub type Gait =
  | standing
  | sighting
  | forward
  | backward
  | stopping_at_tops(Spot)
  | passing_over_tops(Spot)

// Why she has stopped of her own accord.
pub type Halt = on_top | arrived | at_the_sea

pub type Walker {
  pub readonly day: Day,
  pub readonly bearing: Bearing,
  pub readonly gait: Gait = :standing,
  pub readonly reading: Reading? = none,
  // A walk to the skyline has come to its end, and she has neither set off nor sighted since.
  pub readonly should_sight_again: Bool = false,
}
  claim every method { @day.follows(old @day) }
  // A reading is never left over from somewhere else.
  claim if @reading is some(reading) {
    @gait == :sighting and is_true_reading(@day.range.value, @day.spot(), reading)
  }
  // While the level is raised, it shows what it's aimed at.
  claim if @gait == :sighting and not @day.is_over {
    if level.read(@day.range.value, @day.spot(), @bearing) returns shown { @reading == shown }
  }

pub fn Walker.new(take day: Day, bearing: Bearing) -> Walker { Walker { day, bearing } }

pub fn Walker.is_walking(self) -> Bool {
  @gait is :forward | :backward | :stopping_at_tops(_) | :passing_over_tops(_)
}

pub spec fn Walker.can_sweep(self) -> Bool { @gait == :sighting and not @day.is_over }

pub fn Walker.turn(edit self, degrees: F64) {
  claim @gait == old @gait and @day.has_only_looked(old @day)
  claim @day.notebook.remembers(old @day.notebook)
  claim if @can_sweep() and degrees != 0.0 {
    @day.has_swept(Arc.of_turn(old @bearing, degrees, @bearing))
  }

  if degrees == 0.0 { return }
  start = @bearing
  @bearing = (start + degrees).floor_mod(360.0)
  if @gait != :sighting { return }

  // However fast she sweeps, she reads the skyline at each degree, and every top that she passes.
  for n in 1..=degrees.abs().to_int_clamped(0, 360) {
    invariant @day.has_only_looked(old @day) and @day.notebook.remembers(old @day.notebook)

    _ = @day.sight(start + F64(n).copysign(degrees))
  }

  @day.sweep(Arc.of_turn(start, degrees, @bearing))
  @reading = @day.sight(@bearing)
}

pub fn Walker.go(edit self, gait: Gait) {
  claim @day.has_only_looked(old @day)

  if @day.is_over { return }
  if gait is :stopping_at_tops(spot) | :passing_over_tops(spot) {
    @bearing = bearing_to(@day.position, spot)
  }

  (@gait, @should_sight_again) = (gait, false)
  @reading = if gait == :sighting { @day.sight(@bearing) } else { none }
}

// She lowers the level to build, so nothing is measured until she raises it again.
pub fn Walker.build_cairn(edit self) {
  claim identical(@day.notebook, old @day.notebook) and @gait == :standing

  (@gait, @reading) = (:standing, none)
  @day.build_cairn(@bearing)
}

pub fn Walker.name_peak(edit self, name: Name) { @day.name_peak(name) }

pub fn Walker.finish(edit self) {
  (@gait, @reading) = (:standing, none)
  @day.finish()
}

// `steering` runs from -1, for a full turn to the left, to 1.
pub fn Walker.advance(edit self, seconds: F64, steering: F64) -> Halt? {
  claim if not old @is_walking() { @day.has_only_looked(old @day) }

  @turn(steering * seconds * if @gait == :sighting { sweep_speed } else { turn_speed })
  goal = try @goal()
  (from, top_before) = (@day.position, @day.top_here())
  @day.walk(goal, seconds * minutes_a_second)

  is_passing = @gait is :passing_over_tops(spot) and spot != @day.spot()
  halt: Halt? = if @day.top_here() is some(id) and id != top_before and not is_passing {
    :on_top
  } else if @day.position == goal {
    :arrived
  } else if @day.position == from and seconds > 0.0 and not @day.is_over {
    :at_the_sea
  } else {
    none
  }

  @should_sight_again =
    halt is not none and @gait is :stopping_at_tops(spot) and @day.range.top_at(spot) is none
  if halt is not none or @day.is_over { @gait = :standing }
  halt
}

fn Walker.goal(self) -> Point? {
  match @gait {
    :standing | :sighting => none
    :stopping_at_tops(spot) | :passing_over_tops(spot) => point_of(spot)
    :forward => @top_ahead().map(point_of) else (@day.position + direction(@bearing) * 1000.0)
    :backward => @day.position - direction(@bearing) * 1000.0
  }
}

fn Walker.top_ahead(self) -> Spot? {
  near = @day.range.tops.filter(top => {
    top.spot != @day.spot()
      and distance_to(@day.position, top.spot) < pull_of_a_top
      and turn_between(@bearing, bearing_to(@day.position, top.spot)).abs() < 75.0
  })

  near.min_by(top => distance_to(@day.position, top.spot))?.spot
}
