// These are buttons and not radio buttons, since on the closing page the arrow keys turn the view.
import ../preferences
import ../rules/units { Units }

pub view UnitSwitch() {
  <div class="segmented" role="group" aria-label="Units">
    for choice in Units.all {
      <button
        aria-pressed={choice == preferences.units}
        on.click={preferences.choose_units(choice)}
      >
        {choice.label}
      </button>
    }
  </div>
}
