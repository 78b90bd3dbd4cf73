// The page's first words, which the Help button brings back.
import browser
import icons { Icon }
import router
import widgets/dialog { Dialog }
import widgets/shortcuts
import ../commands
import ../game
import ../preferences
import ../rules/band { narrow_band, wide_band }
import ../rules/cairn { minutes_to_build }
import ../rules/day { daylight_minutes }
import ../rules/range { peak_threshold }
import ../words
import ./unit_switch { UnitSwitch }

pub view Welcome(has_begun: Bool) {
  var has_more = false

  fn watch_last_line(mark: HTMLElement) {
    IntersectionObserver(seen => @has_more = seen.last()?.is_intersecting == false).observe(mark)
  }

  units = preferences.units

  <Dialog class="welcome" aria-label="How to play" on.close={game.close_panel()}>
    <hgroup>
      <p><a href="?island={game.seed}" on.click={show_address(event)}>"Island {game.seed}"</a></p>
      <h1>"One More False Summit"</h1>
    </hgroup>
    <p class="aim">
      "One peak here is higher than all the rest. You have no map. Finish on it before dark, at {words.clock(daylight_minutes)}."
    </p>
    <ul>
      <li>
        <b>"Raise your level"</b>
        " to learn whether a top stands above you. It can only read what you can see."
      </li>
      <li>
        <b>"Choose your climbs."</b>
        " Looking is free, but walking spends daylight, and uphill spends most."
      </li>
      <li>
        <b>"Build cairns,"</b>
        " at {minutes_to_build} minutes each, to name the peaks. A top is a peak only if you "
        "must drop more than {units.height(peak_threshold)} to reach anything taller."
      </li>
      <li>
        <b>"Measure from a cairn."</b>
        " There the level places each top within {units.height(wide_band)}, or {units.height(narrow_band)} once "
        "you've crossed sight lines from two cairns. Your notes then give the way to it."
      </li>
    </ul>
    <details>
      <summary>"Drag to look, or use the keys"</summary>
      <p>"The arrows, or W, A, S and D, walk and turn. Page Up and Page Down look up and down."</p>
      <shortcuts.Sheet commands={commands.listed}/>
    </details>
    <div class="row choices" class.has-more={@has_more}>
      if @has_more {
        <small aria-hidden="true">"Scroll for more"<Icon name={icons.chevron_down}/></small>
      }
      <UnitSwitch/>
      <button class="primary" autofocus on.click={game.close_panel()}>
        if has_begun { "Carry on" } else { "Set out" }
      </button>
    </div>
    <div class="last-line" on.mount={watch_last_line(element)}></div>
  </Dialog>
}

// The link is to this very island, so following it mustn't ask whether she means to leave.
fn show_address(event: PointerEvent) {
  if event.ctrl or event.meta or event.shift or event.alt { return }
  event.prevent_default()
  router.replace("?island={game.seed}")
}
