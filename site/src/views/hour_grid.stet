// The pattern, with a row for each weekday and a column for each hour.
import ../rules/pattern { HourOfDay, Pattern, Weekday }
import ../rules/supply { Supply }
import ../rules/totals { Totals }
import ../rules/words
import ./legend { HourAxis, Swatch }
import ./summary { Shares }

// The first row is none, which is all the days together.
const rows: [Weekday?; 8] = [none, 0, 1, 2, 3, 4, 5, 6]

pub view HourGrid(pattern: Pattern) {
  var chosen_row = 0
  var chosen_hour: HourOfDay = 20

  fn choose(row: Int, hour: Int) {
    @chosen_row = row.clamp(0, rows.size - 1)
    @chosen_hour = hour.clamp(0, 23)
  }

  <section class="card stack">
    <hgroup>
      <h2>"By hour and weekday"</h2>
      <p>"Each box is one hour, divided as its minutes were. Tap one to read it."</p>
    </hgroup>
    <div
      class="hours"
      role="group"
      aria-label="Hours of the week. The arrow keys choose one."
      tabindex="0"
      on.keydown.left.prevent={choose(@chosen_row, @chosen_hour - 1)}
      on.keydown.right.prevent={choose(@chosen_row, @chosen_hour + 1)}
      on.keydown.up.prevent={choose(@chosen_row - 1, @chosen_hour)}
      on.keydown.down.prevent={choose(@chosen_row + 1, @chosen_hour)}
    >
      <span></span>
      <HourAxis/>
      for row, weekday in rows key row {
        <b>{row_name(weekday).first_bytes(3)}</b>
        <div class="boxes" class.tall={weekday is none} data-row={row}>
          for hour in 0..24 {
            <div
              class="box"
              role="presentation"
              class.chosen={row == @chosen_row and hour == @chosen_hour}
              data-hour={hour}
              on.click={choose(row, hour)}
            >
              <Shares counted={totals_at(pattern, weekday, hour)}/>
            </div>
          }
        </div>
      }
    </div>
    <Reading pattern={pattern} weekday={rows[@chosen_row]} hour={@chosen_hour}/>
  </section>
}

view Reading(pattern: Pattern, weekday: Weekday?, hour: HourOfDay) {
  live counted = totals_at(pattern, weekday, hour)

  <p class="legend reading" role="status">
    <b>"{row_name(weekday)}, {words.hour_of_day(hour)} to {words.hour_of_day(hour + 1)}"</b>
    if @counted.all() == 0 {
      <span>"This hour isn’t in the period."</span>
    } else {
      for supply in Supply.all {
        <span>
          <Swatch supply={supply}/>
          "{supply.label} {words.percent(@counted.of(supply), @counted.all())}"
        </span>
      }
    }
  </p>
}

fn row_name(weekday: Weekday?) -> Text {
  if weekday is some(day) { "{words.weekdays[day]}s" } else { "All days" }
}

fn totals_at(pattern: Pattern, weekday: Weekday?, hour: HourOfDay) -> Totals {
  if weekday is some(day) { pattern.at(day, hour) } else { pattern.at_hour(hour) }
}
