// The notebook, with the tops that are still in the running first.
import fields
import extra/data_table { column }
import widgets/dialog { Sheet }
import ../game
import ../rules/day { Day }
import ../words

pub data Entry { id: Size, name: Text, height: Text, verdict: Text }
pub Entry is fields.Fields

pub view Notes(day: Day) {
  live columns = [
    column("name", "Top", sortable: false),
    column("height", "Height", sortable: false),
    column("verdict", "Highest?", sortable: false),
  ]
  live table = data_table.table(entries(day), entry => "{entry.id}", @columns, is_paged: false)

  <Sheet side={:right} aria-label="Notebook" on.close={game.close_panel()}>
    <header class="row">
      <h2>"Notebook"</h2>
      <button class="end" on.click={game.close_panel()}>"Close"</button>
    </header>
    <p class="muted">
      "You know of ground that reaches {words.feet(day.notebook.best_height)}, so anything lower is ruled out."
    </p>
    <data_table.Table
      table={@table}
      label="Tops"
      cards={false}
      empty="Tops are noted here as you sight or climb them."
    />
  </Sheet>
}

fn entries(day: Day) -> List<Entry> {
  notebook = day.notebook
  ids = notebook.notes.keys()
    .sorted_by(id => (notebook.rules_out(id), -notebook.notes[id].at_least))
  ids.map(id => Entry {
    id,
    name: words.name_of(day, id),
    height: words.known_height(notebook.notes[id]),
    verdict: if notebook.rules_out(id) { "No" } else { "Could be" },
  })
}
