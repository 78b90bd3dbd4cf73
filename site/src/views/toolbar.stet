import icons { Icon }
import ../commands { Command }
import ../game
import ../rules/walker { Walker }

pub view Toolbar(walker: Walker) {
  <div class="toolbar" role="group" aria-label="Actions">
    <button class="ghost" on.click={game.walk_or_stop()}>
      <Icon name={icons.footprints}/>
      if walker.is_walking() { "Stop" } else { "Walk" }
      <kbd aria-hidden="true">"↑"</kbd>
    </button>
    <CommandButton command={:level} class="ghost" aria-pressed={walker.gait == :sighting}>
      <Icon name={icons.telescope}/>"Level"
    </CommandButton>
    <CommandButton command={:cairn} class="ghost">
      <Icon name={icons.pyramid}/>"Cairn"
    </CommandButton>
    <CommandButton command={:notebook} class="ghost">
      <Icon name={icons.notebook_pen}/>"Notes"
    </CommandButton>
    <CommandButton command={:finish} class="ghost"><Icon name={icons.flag}/>"Finish"</CommandButton>
    <CommandButton command={:help} class="ghost"><Icon name={icons.signpost}/>"Help"</CommandButton>
  </div>
}

pub view CommandButton(command: Command, children: view(), ...button) {
  <button on.click={commands.run(command)} ...>
    children()
    <kbd aria-hidden="true">{command.key.upper_ascii()}</kbd>
  </button>
}
