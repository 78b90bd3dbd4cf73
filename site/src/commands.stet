// What the player can do with one press, of a key or of a button.
import widgets/shortcuts
import ./game
import ./steering

pub table Command | label: Str                       | key: Str {
  level           | "Raise or lower the level"       | "l"
  go              | "Walk to what the level shows"   | "g"
  cairn           | "Build a cairn, and name a peak" | "c"
  notebook        | "Open the notebook"              | "n"
  finish          | "Finish here"                    | "f"
  help            | "Show this help"                 | "?"
}

pub const listed: List<shortcuts.Command<Command>> = Command.all.map(command => shortcuts.Command {
  id: command,
  label: command.label,
  keys: command.key,
})

var listener = shortcuts.Listener()

pub fn press_key(event: KeyEvent) {
  match @listener.press(event, listed) {
    some(command) => if not event.repeat { run(command) }
    none => steering.press_key(event)
  }
}

pub fn run(command: Command) {
  if game.walker?.day.is_over != false { return }
  match command {
    :level => game.raise_or_lower_level()
    :go => game.walk_to_reading()
    :cairn => game.build_cairn()
    :notebook => game.open_panel(:notebook)
    :finish => game.finish()
    :help => game.open_panel(:help)
  }
}
