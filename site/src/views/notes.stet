// The notebook, with the tops that are still in the running first.
import fields
import extra/data_table { column }
import widgets/dialog { Sheet }
import ../game
import ../preferences
import ../rules/day { Day }
import ../rules/notebook { Notebook }
import ../rules/units { Units }
import ../rules/way { Way }
import ../words

pub data Entry { id: Size, name: Text, height: Text, verdict: Text, way: Way? }
pub Entry is fields.Fields

pub view Notes(day: Day) {
  live columns = [
    column("name", "Top", sortable: false),
    column("height", "Height", sortable: false),
    column("verdict", "Highest?", sortable: false),
    column("way", "Way", has_data: false),
  ]
  live table = data_table.table(
    entries(day, preferences.units),
    entry => "{entry.id}",
    @columns,
    is_paged: false,
  )

  <Sheet side={:right} aria-label="Notebook" on.close={game.close_panel()}>
    <header class="row">
      <h2>"Notebook"</h2>
      <button class="end" on.click={game.close_panel()}>"Close"</button>
    </header>
    <p class="muted">{summary(day.notebook, preferences.units)}</p>
    <data_table.Table
      table={@table}
      label="Tops"
      class="tops"
      cards={false}
      empty="Tops are noted here as you sight or climb them."
    >
      // A long table would only draw the rows in view. These differ in height, and Tab has to reach
      // them all.
      view body() {
        for index, position in @table.positions key position {
          row = @table.row_at(position) else continue
          <data_table.TableRow table={@table} index={index} row={row} cell={Cell}/>
        }
      }
    </data_table.Table>
  </Sheet>
}

view Cell(entry: Entry, field: Text) {
  match field {
    "name" => "{entry.name}"
    "height" => "{entry.height}"
    "verdict" => "{entry.verdict}"
    else => <Directions entry={entry}/>
  }
}

view Directions(entry: Entry) {
  units = preferences.units

  match entry.way {
    none => {}
    some(:here) => "Here"
    some(:away(leg)) => <div class="way">
      <p>
        "{words.compass_point(leg.bearing)}, {units.distance(leg.feet)} {units.distance_symbol}, "
        <span>"at least {words.duration(leg.minutes)}"</span>
        if leg.is_too_far { " " <strong>"Not before dark"</strong> }
      </p>
      <button aria-label="Walk there, to {entry.name}" on.click={game.walk_to_top(entry.id)}>
        "Walk there"
      </button>
    </div>
  }
}

fn summary(notebook: Notebook, units: Units) -> Text {
  best = units.height(notebook.best_height)
  rule = "You know of ground that reaches {best}, so anything lower is ruled out."
  seems_wrong = notebook.notes.any((id, note) => {
    notebook.rules_out(id)
      and note.at_most is some(most)
      and units.confuses(most, notebook.best_height)
  })

  if not seems_wrong { return rule }
  "{rule} Heights are rounded, so a top can read {best} and still be lower."
}

fn entries(day: Day, units: Units) -> List<Entry> {
  notebook = day.notebook
  ids = notebook.notes.keys()
    .sorted_by(id => (notebook.rules_out(id), -notebook.notes[id].at_least))
  ids.map(id => Entry {
    id,
    name: words.name_of(day, id),
    height: words.known_height(notebook.notes[id], units),
    verdict: if notebook.rules_out(id) { "No" } else { "Could be" },
    way: Way.to(day, id),
  })
}
