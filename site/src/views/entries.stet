// The diary as a list, gaps included.
import fields
import icons { Icon }
import extra/data_table
import ../rules/timeline { Stretch, Timeline }
import ../rules/words
import ./editor

data Row { stretch: Stretch, minutes: Int }

pub Row is fields.Fields

pub view Entries(history: Timeline, can_edit: Bool) {
  live rows = history.stretches.map(stretch => Row { stretch, minutes: stretch.length() })
  live columns = [
    data_table.column("stretch.state", "What was on"),
    data_table.column("stretch.from", "When", cell_class: "wrap"),
    data_table.column("minutes", "Length", cell_class: "card-top"),
    data_table.actions_column("Change"),
  ].filter(column => can_edit or not column.is_actions)

  live table =
    data_table.table(@rows, row => "{row.stretch.from}", @columns, default_sort: "-stretch.from")

  <section class="card stack entries">
    <h2>"Entries"</h2>
    <data_table.Table table={@table} label="Entries">
      view cell(row, field) { <Cell stretch={row.stretch} field={field}/> }
    </data_table.Table>
    <data_table.Footer table={@table}/>
  </section>
}

view Cell(stretch: Stretch, field: Str) {
  match field {
    "stretch.state" => {
      <i class="swatch is-{stretch.state.name}"></i>
      {stretch.state.label}
      if stretch.is_rough { " " <span class="badge">"rough"</span> }
    }
    "stretch.from" => <span class="when">{words.span(stretch.from, stretch.to)}</span>
    "minutes" => "{words.length(stretch.length())}"
    else => {
      is_gap = stretch.state == :unknown
      <button
        class="ghost icon small"
        aria-label="{if is_gap { "Fill in" } else { "Change" }} {words.date_and_time(stretch.from)}"
        on.click={editor.open(stretch)}
      >
        <Icon name={if is_gap { icons.plus } else { icons.pencil }}/>
      </button>
    }
  }
}
