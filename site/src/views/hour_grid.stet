// The pattern, with a row for each weekday and a column for each hour.
import ../rules/pattern { HourOfDay, Pattern }
import ../rules/supply { Supply }
import ../rules/totals { Totals }
import ../rules/words
import ./hours_chart { HoursChart, Row, weekday_rows }
import ./legend { Swatch }
import ./summary { Shares }

const rows: List<Row> = [Row { name: "All days", short_name: "All", is_tall: true }] + weekday_rows

fn totals_at(pattern: Pattern, row: Int, hour: HourOfDay) -> Totals {
  if row == 0 { pattern.at_hour(hour) } else { pattern.at(row - 1, hour) }
}

pub view HourGrid(pattern: Pattern) {
  <section class="card stack hour-grid">
    <hgroup>
      <h2>"By hour and weekday"</h2>
      <p>"Each box is one hour, divided as its minutes were. Tap one to read it."</p>
    </hgroup>
    <HoursChart label="Hours of the week." rows={rows}>
      view cell(row, hour) { <Shares counted={totals_at(pattern, row, hour)}/> }
      view reading(row, hour) { <Percents counted={totals_at(pattern, row, hour)}/> }
    </HoursChart>
  </section>
}

view Percents(counted: Totals) {
  if counted.all() == 0 {
    <span>"This hour isn’t in the period."</span>
  } else {
    for supply in Supply.all {
      <span>
        <Swatch supply={supply}/>
        "{supply.label} {words.percent(counted.of(supply), counted.all())}"
      </span>
    }
  }
}
