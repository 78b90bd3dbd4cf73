// The state of the page: which island this is, and how the day is going.
import router
import widgets/toasts
import ./gaze { Gaze }
import ./island/geology { Geology }
import ./island/island { Island, Seed }
import ./paint/camera { Camera }
import ./rules/cairn { Name }
import ./rules/day { Day }
import ./rules/walker { Gait, Walker }

// Without a number in the address, everyone gets the same island on the same day.
var todays_seed: Seed = (Clock.now().ms() / 24h.ms()).floor_mod(999_999) + 1
pub live seed: Seed = Seed.of(router.query("island")?.to_int() else 0) else @todays_seed

// These are none while the island is being made.
pub var hiker: Walker? = none
pub var head: Gaze? = none

pub type Panel = naming

pub var panel: Panel? = none

task raise_island {
  restart on @seed

  @hiker = none
  :ok(plan) = await Geology.raise(@seed) else panic("the island couldn't be made")
  set_out(Island.of(plan))
}

fn set_out(isle: Island) {
  her = Walker(Day(Frozen.of(isle.range), isle.start), isle.bearing)
  @head = Gaze(her)
  @hiker = her
}

pub fn view_from_her_eyes(width: F64, height: F64) -> Camera? {
  @head?.camera(try @hiker, width, height)
}

pub fn advance(seconds: F64, steering: F64) {
  if @hiker?.advance(seconds, steering) == :at_the_sea { toasts.show("There's water in the way.") }
  @head?.follow(@hiker else return, seconds)
}

pub fn go(gait: Gait) { @hiker?.go(gait) }

pub fn walk_or_stop() {
  go(if @hiker?.is_walking() == true { :standing } else { :forward })
}

pub fn raise_or_lower_level() {
  go(if @hiker?.gait == :sighting { :standing } else { :sighting })
}

pub fn walk_to_reading() { go(:toward(@hiker?.reading?.spot else return)) }

pub fn look(degrees_right: F64, slope_up: F64) {
  @hiker?.turn(degrees_right)
  @head?.look_up(slope_up)
}

// She waits while a dialog is open, so that no daylight is lost behind it.
pub fn open_panel(which: Panel) {
  if @hiker?.is_walking() == true { go(:standing) }
  @panel = which
}

pub fn close_panel() { @panel = none }

// On a peak this goes on to naming it, or to renaming it if the cairn is already there.
pub fn build_cairn() {
  refusal = @hiker?.day.cairn_refusal()
  @hiker?.build_cairn()
  if @hiker?.day.can_name() == true { return open_panel(:naming) }
  toasts.show(match refusal {
    none => "You build a cairn to mark the way."
    some(:already_built) => "There's a cairn here already."
    some(:too_late) => "There isn't enough light left to build a cairn."
  })
}

pub fn name_peak(name: Name) {
  @hiker?.name_peak(name)
  close_panel()
}
