// The pattern's totals for each weekday.
import fields
import extra/data_table
import ../rules/clock { hour }
import ../rules/pattern { Pattern, Weekday }
import ../rules/supply { Supply }
import ../rules/totals { Totals }
import ../rules/words

data Row { weekday: Weekday, minutes: Totals }

pub Row is fields.Fields

pub view Weekdays(pattern: Pattern) {
  live rows = List.filled_by(7, weekday => Row { weekday, minutes: pattern.on_weekday(weekday) })
  live columns = [data_table.column("weekday", "Day")]
    + Supply.all.map(supply => data_table.column("minutes.{supply.name}", supply.label))
  live table = data_table.table(@rows, row => "{row.weekday}", @columns)

  <section class="card stack weekdays">
    <h2>"Totals by weekday"</h2>
    <data_table.Table table={@table} label="Totals by weekday" cards={false}>
      view cell(row, field) {
        if Supply.from_name(field.strip_prefix("minutes.") else "") is some(supply) {
          <Length minutes={row.minutes.of(supply)}/>
        } else {
          <span class="wide-only">{words.weekdays[row.weekday]}</span>
          <span class="narrow-only">{words.short_weekday(row.weekday)}</span>
        }
      }
    </data_table.Table>
  </section>
}

view Length(minutes: Int) {
  rest = minutes % hour

  if minutes < hour or rest == 0 {
    {words.length(minutes)}
  } else {
    "{words.length(minutes - rest)} " <span class="minutes">{words.length(rest)}</span>
  }
}
