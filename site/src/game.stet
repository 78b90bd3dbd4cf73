// The state of the page: which island this is, and how the day is going.
import router
import widgets/dialog
import widgets/toasts
import ./flight { Flight }
import ./gaze { Gaze, Viewport }
import ./island/geology { Geology }
import ./island/island { Island, Seed }
import ./paint/painter { Scene }
import ./rules/cairn { Name }
import ./rules/day { Day, daylight_minutes }
import ./rules/walker { Gait, Walker }

// Without a number in the address, everyone gets the same island on the same day.
var todays_seed: Seed = (Clock.now().ms() / 24h.ms()).floor_mod(999_999) + 1
pub live seed: Seed = Seed.of(router.query("island")?.to_int() else 0) else @todays_seed

// These are none while the island is being made.
var isle: Island? = none
pub var walker: Walker? = none
pub var gaze: Gaze? = none

// This is none until the day is over.
pub var flight: Flight? = none

pub type Panel = help | naming | notebook

pub var panel: Panel? = :help

task raise_island {
  restart on @seed

  (@isle, @walker, @gaze, @flight) = (none, none, none, none)
  if @panel != :help { close_panel() }
  :ok(plan) = await Geology.raise(@seed) else panic("the island couldn't be made")
  @isle = Island.of(plan)
  set_out()
}

task guard_the_day {
  run while @walker?.day is some(today) and today.minutes > 0.0 and not today.is_over

  await router.ask_before_leaving("Leave this island? Your day isn't saved.")
}

pub fn set_out() {
  Island { range, start, bearing } = @isle else return
  her = Walker(Day(Frozen.of(range), start), bearing)
  (@gaze, @flight) = (Gaze(her), none)
  @walker = her
}

// The next island is never this one, and its number is short enough to tell to a friend.
pub fn sail_on() {
  router.push("?island={(@seed + Random.below(9998)) % 9999 + 1}")
}

// What she sees from where she stands. Once the day is over, that's where the flight sets off from.
pub fn scene_on_foot(width: F64, height: F64) -> Scene? {
  her = try @walker
  Scene {
    camera: try @gaze?.camera(her, width, height),
    day_gone: her.day.minutes / daylight_minutes,
  }
}

pub fn advance(seconds: F64, steering: F64, viewport: Viewport) {
  if @flight is not none {
    @flight?.advance(seconds)
    @flight?.circle(-steering * seconds * 50.0)
    return
  }

  if @walker?.advance(seconds, steering) == :at_the_sea { toasts.show("There's water in the way.") }
  her = @walker else return
  @gaze?.follow(her, seconds, viewport)
  if her.day.is_over { take_off() }
}

fn take_off() {
  @flight =
    Flight(@isle?.range else return, Window.matches_media("(prefers-reduced-motion: reduce)"))
}

pub fn toggle_flood(peak: Size) { @flight?.toggle_flood(@isle?.range else return, peak) }

pub action finish() {
  skip if running

  pause()
  detail = if @walker?.day.top_here() is none {
    "You aren't on a top, so this can't be the summit."
  } else {
    "That ends the day, and you'll see whether this is the highest peak."
  }

  if await dialog.confirm(
    "Finish here?",
    detail: detail,
    accept: "Finish here",
    decline: "Keep going",
  ) {
    @walker?.finish()
    take_off()
  }
}

pub fn go(gait: Gait) { @walker?.go(gait) }

pub fn walk_or_stop() {
  go(if @walker?.is_walking() == true { :standing } else { :forward })
}

pub fn raise_or_lower_level() {
  go(if @walker?.gait == :sighting { :standing } else { :sighting })
}

pub fn walk_to_reading() { go(:stopping_at_tops(@walker?.reading?.spot else return)) }

pub fn walk_to_top(id: Size) {
  close_panel()
  go(:passing_over_tops(@walker?.day.range.tops[id].spot else return))
}

pub fn look_up(slope: F64) { @gaze?.look_up(slope) }

// A drag of so many pixels, in a view of this size. On foot, the landscape stays under the pointer.
pub fn drag(right: F64, down: F64, width: F64, height: F64) {
  if edit @flight is some(flight) { return flight.drag(right, width, height) }
  focal = scene_on_foot(width, height)?.camera.focal else return
  @walker?.turn(-(right / focal).to_degrees())
  look_up(down / focal)
}

// She waits while a dialog is open, so that no daylight is lost behind it.
fn pause() {
  if @walker?.is_walking() == true { go(:standing) }
}

pub fn open_panel(which: Panel) {
  pause()
  @panel = which
}

pub fn close_panel() { @panel = none }

// On a peak this goes on to naming it, or to renaming it if the cairn is already there.
pub fn build_cairn() {
  refusal = @walker?.day.cairn_refusal()
  @walker?.build_cairn()
  if @walker?.day.can_name() == true { return open_panel(:naming) }
  toasts.show(match refusal {
    none => "You build a cairn. Raise the level from it to measure the tops in sight."
    some(:already_built) => "There's a cairn here already."
    some(:too_late) => "There isn't enough light left to build a cairn."
  })
}

pub fn name_peak(name: Name) {
  @walker?.name_peak(name)
  close_panel()
}
