// The dialog in which she names the peak that she's on.
import browser
import widgets/dialog { Dialog }
import ../game
import ../preferences
import ../rules/cairn { longest_name, tidy_name }
import ../rules/day { Day }

const suggestions: List<Text> = [
  "Ben Nearly",
  "Surely This One",
  "Raven's Stair",
  "Cold Tea Pike",
  "Second Thoughts",
  "Old Deceiver",
  "Last Sandwich Fell",
  "The Wishful Thought",
  "Wet Sock Crag",
  "Ptarmigan's Seat",
]

pub view Naming(day: Day) {
  var typed = day.cairn_at(day.spot())?.name else suggestion(day)
  var has_pressed_a_key = false

  // The name starts out selected, so a key that's still down from before mustn't type over it.
  fn press_key(event: KeyEvent) {
    if not event.repeat { @has_pressed_a_key = true }
    if not @has_pressed_a_key { event.prevent_default() }
  }

  <Dialog aria-label="Name this peak" on.close={game.close_panel()}>
    <form on.submit={game.name_peak(tidy_name(@typed) else return)}>
      <h2>"Your cairn stands at {preferences.units.height(day.height())}"</h2>
      <p>"Raise the level from it to measure the tops in sight."</p>
      <label>
        "What's this peak called?"
        <input
          autofocus
          autocomplete="off"
          maxlength={longest_name}
          value={edit @typed}
          on.keydown={press_key(event)}
          on.mount={element.select()}
        />
      </label>
      <footer>
        <button type="button" on.click={game.close_panel()}>"Cancel"</button>
        <button class="primary" disabled={tidy_name(@typed) is none}>"Name it"</button>
      </footer>
    </form>
  </Dialog>
}

fn suggestion(day: Day) -> Text {
  suggestions.first_where(name => day.cairns.all(cairn => cairn.name != name)) else ""
}
