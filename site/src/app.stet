import site
import widgets/toasts
import ./commands
import ./game
import ./island/geology { Generated, Geology }
import ./steering
import ./views/instruments { Instruments }
import ./views/naming { Naming }
import ./views/report { Report }
import ./views/stage { Stage }
import ./views/toolbar { Toolbar }

with Geology = Generated {}

const config = site.Config {
  base: "./",
  wasm: ["site/src/paint/painter", "site/src/island/island"],
}

view Page() {
  <main class="dark" on.keydown={commands.press_key(event)} on.keyup={steering.release_key(event)}>
    if game.hiker is some(walker) {
      <Stage/>
      <Instruments walker={walker}/>
      <footer class="controls">
        <Report walker={walker}/>
        <Toolbar walker={walker}/>
      </footer>
      match game.panel {
        some(:naming) => <Naming day={walker.day}/>
        none => {}
      }
    } else {
      <p class="loading" role="status">"Raising the mountains…"</p>
    }
    <toasts.ToastList/>
  </main>
}
