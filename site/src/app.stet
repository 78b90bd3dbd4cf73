import site
import widgets/dialog
import widgets/toasts
import ./commands
import ./game
import ./island/geology { Generated, Geology }
import ./rules/walker { Walker }
import ./steering
import ./views/ending { Ending }
import ./views/instruments { Instruments }
import ./views/naming { Naming }
import ./views/notes { Notes }
import ./views/report { Report }
import ./views/stage { Stage }
import ./views/toolbar { Toolbar }
import ./views/welcome { Welcome }

with Geology = Generated {}

const config = site.Config {
  base: "./",
  wasm: ["site/src/paint/painter", "site/src/island/island"],
}

view Page() {
  <main
    class="dark"
    class.ended={game.flight is not none}
    class.sighting={game.walker?.gait == :sighting}
    on.keydown={commands.press_key(event)}
    on.keyup={steering.release_key(event)}
  >
    if game.walker is some(walker) {
      <Stage/>
      if game.flight is none { <OnTheHill walker={walker}/> } else { <Ending day={walker.day}/> }
    } else {
      <p class="loading" role="status">"Raising the mountains…"</p>
    }
    <dialog.ConfirmDialog/>
    <toasts.ToastList/>
  </main>
}

view OnTheHill(walker: Walker) {
  <Instruments walker={walker}/>
  <footer class="controls">
    <Report walker={walker}/>
    <Toolbar walker={walker}/>
  </footer>
  match game.panel {
    some(:help) => <Welcome has_begun={walker.day.minutes > 0.0}/>
    some(:naming) => <Naming day={walker.day}/>
    some(:notebook) => <Notes day={walker.day}/>
    none => {}
  }
}
