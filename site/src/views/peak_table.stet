// Every peak's height and prominence, which she's only told at the end.
import fields
import icons { Icon }
import extra/data_table { column }
import ../game
import ../preferences
import ../rules/day { Day }
import ../rules/figures { height_of, prominence_of, ranked_peaks }
import ../rules/range { peak_threshold }
import ../rules/units { Units }
import ../words

pub data Peak { id: Size, rank: Int, name: Text, is_climbed: Bool, height: Int, prominence: Int }
pub Peak is fields.Fields

pub view PeakTable(day: Day) {
  live flooded = game.flight?.flooded
  live columns = [
    column("name", "Peak", sortable: false),
    column("height", "Height", numeric: true),
    column("prominence", "Prominence", numeric: true),
  ]
  live table = data_table.table(peaks_of(day), peak => "{peak.id}", @columns, is_paged: false)

  <p role="status">{caption(day, @flooded, preferences.units)}</p>
  <data_table.Table table={@table} label="Peaks" cards={false}>
    view cell(peak, field) {
      match field {
        "height" => "{height_of(day.range.value, peak.id, preferences.units)}"
        "prominence" => "{prominence_of(day.range.value, peak.id, preferences.units)}"
        else => <PeakButton peak={peak} is_chosen={@flooded == peak.id}/>
      }
    }
  </data_table.Table>
}

view PeakButton(peak: Peak, is_chosen: Bool) {
  <button class="plain row-link" aria-pressed={is_chosen} on.click={game.toggle_flood(peak.id)}>
    <small>"{words.ordinal(peak.rank)} "</small>
    {peak.name}
    if peak.is_climbed {
      <span role="img" aria-label="climbed"><Icon name={icons.check}/></span>
    }
  </button>
}

fn peaks_of(day: Day) -> List<Peak> {
  ranked_peaks(day.range.value).map(peak => Peak {
    id: peak.id,
    rank: peak.rank,
    name: words.name_of(day, peak.id),
    is_climbed: day.notebook.notes.get(peak.id)?.is_climbed == true,
    height: peak.top.height,
    prominence: peak.top.prominence,
  })
}

fn caption(day: Day, flooded: Size?, units: Units) -> Text {
  id = flooded
    else return "Prominence ↓ is how far you must descend before climbing anything taller. "
      + "A peak needs more than {units.height(peak_threshold)}. Choose one to raise the sea to its col."
  if id == day.range.summit {
    return "Nothing is taller than the summit, so its prominence is its whole height above the sea."
  }

  sea = units.height(day.range.tops[id].col())
  "With the sea at {sea}, the last dry way from this peak to taller ground is just awash. "
    + "That's {prominence_of(day.range.value, id, units)} below its top."
}
