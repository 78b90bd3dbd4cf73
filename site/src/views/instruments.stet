// Her watch and her altimeter.
import ../preferences
import ../rules/day { daylight_minutes }
import ../rules/walker { Walker }
import ../words

pub view Instruments(walker: Walker) {
  minutes = walker.day.minutes

  <section class="dial watch" class.late={daylight_minutes - minutes <= 60.0} aria-label="Watch">
    <strong>{words.clock(minutes)}</strong>
    <small>"Dark in {words.light_left(minutes)}"</small>
    <div class="daylight" style.width="{100.0 - 100.0 * minutes / daylight_minutes}%"></div>
  </section>
  <section class="dial altimeter" aria-label="Altimeter">
    <strong>{preferences.units.height(walker.day.height())}</strong>
    <small>"Facing {words.compass_point(walker.bearing)}"</small>
  </section>
}
