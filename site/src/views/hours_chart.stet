// A chart with a row for each day and a column for each hour, of which one is chosen to be read.
import ../rules/pattern { HourOfDay }
import ../rules/words
import ./legend { HourAxis }

// `name` is for the reading, and `short_name` for the row's own label.
pub data Row { name: Text, short_name: Text, is_tall: Bool = false }

pub const weekday_rows: List<Row> = List.filled_by(7, weekday => {
  Row { name: "{words.weekdays[weekday]}s", short_name: words.short_weekday(weekday) }
})

// `cell` draws an hour, given its row's index, and `reading` gives the chosen one in words.
// `overlay` is drawn across each row.
pub view HoursChart(
  label: Str,
  rows: [Row],
  cell: view(Int, HourOfDay),
  reading: view(Int, HourOfDay),
  overlay: view(),
) {
  var chosen_row = 0
  var chosen_hour: HourOfDay = 20

  fn choose(row: Int, hour: Int) {
    @chosen_row = row.clamp(0, rows.size - 1)
    @chosen_hour = hour.clamp(0, 23)
  }

  <div
    class="hours"
    role="group"
    aria-label="{label} The arrow keys choose one."
    tabindex="0"
    on.keydown.left.prevent={choose(@chosen_row, @chosen_hour - 1)}
    on.keydown.right.prevent={choose(@chosen_row, @chosen_hour + 1)}
    on.keydown.up.prevent={choose(@chosen_row - 1, @chosen_hour)}
    on.keydown.down.prevent={choose(@chosen_row + 1, @chosen_hour)}
  >
    <span></span>
    <HourAxis/>
    for index, row in rows key index {
      <b>{row.short_name}</b>
      <div class="cells" class.tall={row.is_tall} data-row={index}>
        for hour in 0..24 {
          <div
            class="hour"
            role="presentation"
            class.chosen={index == @chosen_row and hour == @chosen_hour}
            data-hour={hour}
            on.click={choose(index, hour)}
          >
            cell(index, hour)
          </div>
        }
        overlay()
      </div>
    }
  </div>
  <p class="legend reading" role="status">
    <b>
      "{rows[@chosen_row].name}, "
      "{words.hour_of_day(@chosen_hour)} to {words.hour_of_day(@chosen_hour + 1)}"
    </b>
    reading(@chosen_row, @chosen_hour)
  </p>
}
